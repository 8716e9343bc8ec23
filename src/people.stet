// What a director does to other people's accounts. Directors can demote or disable each other.
// Nobody can change their own account, so a director is always left.
//
// Nothing here sets a password or an address, since whoever can do that can sign in as anyone, and
// read what's private to them. People choose their own passwords, by a link that's mailed to them.
import calls { Edit }
import fields
import unicode
import server/backend { After, Staff, Tx }
import server/members
import server/password_reset
import ../share/names { Name }
import ./access
import ./account
import ./account_mail
import ./roles { Role }
import ./state { database, State }

// If the role went to whoever joined first, a stranger could take over a new server. If no director
// can sign in, a new ADMIN_EMAIL adds another, who can then disable the old ones.
pub fn add_first_director() {
  members.add_admin_from_env_with(
    "ADMIN_EMAIL",
    "ADMIN_PASSWORD",
    database,
    Role.director.rank,
    (draft, director) => { draft.state.names.insert(director.id, "Director") },
  )
}

// Only a manager has a hotel.
pub data Job { role: Role = :manager, hotel_id: Text? = none }

pub table Access | label: Str {
  active         | "Active"
  invited        | "Invited"
  disabled       | "Disabled"
}

pub data Person {
  key id: Text,
  name: Text,
  email: Text,
  job: Job,
  job_title: Text,
  access: Access,
  may_change: Bool,
}

pub Job is fields.Fields
pub Person is fields.Fields

export query list(director: Staff) -> List<Person> {
  database.members().list().items.map(member => describe(database.state(), director, member))
}

fn describe(db: State, director: Staff, member: members.Member) -> Person {
  job = job_of(db, member)
  Person {
    id: member.id,
    name: account.name_of(db, member.id),
    email: member.name,
    job_title: title_of(db, job),
    job,
    access: if member.disabled { :disabled } else if member.invited { :invited } else { :active },
    may_change: member.id != director.id,
  }
}

fn job_of(db: State, member: members.Member) -> Job {
  Job { role: roles.with_rank(member.role), hotel_id: db.postings.get(member.id) }
}

fn title_of(db: State, job: Job) -> Text {
  if job.role is :director { return job.role.title }
  if job.hotel_id is some(id) and db.hotels.get(id) is some(hotel) {
    "Manager of {hotel.name}"
  } else {
    "Manager with no hotel"
  }
}

pub data Invitation { name: Name, email: Text, job: Job }

// Adds a member, and mails them a link. Checking the mail settings needs a port, which a
// transaction can't use. So this returns `After`, and Invitation's `save` is the transaction.
export mutation invite(_: Staff, invitation: Invitation) -> After<Invitation, ()> {
  account_mail.check_can_send()
  After(invitation)
}

Invitation is backend.Change {
  fn save(self, director: Staff, edit db: State, edit tx: Tx) {
    if tx.members.by_name(@email)?.invited == true {
      fail calls.invalid(
        "That address is already invited. Use “Send a new link” or “Change job” in their row of the list.",
        field: "email",
      )
    }

    member = send_link(director, edit db, edit tx, @email)
    db.names.put(member.id, @name)
    db.withdrawn.remove(unicode.lower(@email))
    _ = give_job(director, edit db, edit tx, member.id, @job)
  }
}

data Reminder { id: Text }

// Mails a new link to someone who hasn't used theirs.
export mutation invite_again(_: Staff, id: Text) -> After<Reminder, ()> {
  account_mail.check_can_send()
  After(Reminder { id })
}

Reminder is backend.Change {
  fn save(self, director: Staff, edit db: State, edit tx: Tx) {
    email = member_with(tx, @id).name
    _ = send_link(director, edit db, edit tx, email)
  }
}

// This ends any earlier link, so the invitation is now this director's.
fn send_link(director: Staff, edit db: State, edit tx: Tx, email: Str) -> members.Member {
  member = password_reset.invite(edit tx, email, members.as_staff(director), database)
  db.inviters.put(member.id, director.id)
  member
}

// Removes someone who hasn't accepted, which ends their link and frees their address.
export mutation withdraw(director: Staff, edit db: State, edit tx: Tx, id: Text) {
  members.withdraw_invitation(edit tx, id, members.as_staff(director), database)
  db.names.remove(id)
  db.postings.remove(id)
  db.inviters.remove(id)
}

// For someone who is being disabled or made a manager, as they were before that. Otherwise a
// director could come back by a link that they had sent to an address of their own.
fn withdraw_invitations_of(director: Staff, edit db: State, edit tx: Tx, removed: members.Member) {
  if removed.role < Role.director.rank or removed.invited { return }
  for invitee in tx.members.list().items.filter(it => it.invited) {
    // If the sender isn't known, it may have been them.
    if db.inviters.get(invitee.id) is some(sender) and sender != removed.id { continue }
    Person { name, email, job_title, .. } = describe(db, director, invitee)
    db.withdrawn.put(unicode.lower(email), Withdrawn { name, email, job_title })
    withdraw(director, edit db, edit tx, invitee.id)
  }
}

pub type Withdrawn = state.Withdrawn

export query list_withdrawn(_director: Staff, db: State) -> List<Withdrawn> {
  db.withdrawn.all().values()
}

// This takes the addresses that the screen showed, so that nobody is dismissed unseen.
export mutation dismiss_withdrawn(_director: Staff, edit db: State, emails: List<Text>) {
  for email in emails { db.withdrawn.remove(unicode.lower(email)) }
}

export mutation set_job(
  director: Staff,
  edit db: State,
  edit tx: Tx,
  id: Text,
  change: Edit<Job>,
) -> Job {
  member = member_with(tx, id)
  job = change.over(job_of(db, member))
  if job.role is :manager { withdraw_invitations_of(director, edit db, edit tx, member) }
  give_job(director, edit db, edit tx, id, job)
}

fn member_with(tx: Tx, id: Str) -> members.Member {
  tx.members.get(id) else fail calls.not_found("That person no longer has an account.")
}

// Returns the job as it was saved.
fn give_job(director: Staff, edit db: State, edit tx: Tx, id: Str, job: Job) -> Job {
  members.set_role(edit tx, id, job.role.rank, members.as_staff(director), database)
  if job.role is :manager and job.hotel_id is some(hotel_id) {
    _ = access.hotel(db, director, hotel_id)
    db.postings.put(id, hotel_id)
    job
  } else {
    db.postings.remove(id)
    Job { role: job.role }
  }
}

// For someone who has left. They're signed out and can't sign in, and their rows stay.
export mutation set_disabled(
  director: Staff,
  edit db: State,
  edit tx: Tx,
  id: Text,
  is_disabled: Bool,
) {
  if is_disabled {
    withdraw_invitations_of(director, edit db, edit tx, member_with(tx, id))
    members.disable(edit tx, id, members.as_staff(director), database)
  } else {
    members.enable(edit tx, id, members.as_staff(director), database)
  }
}
