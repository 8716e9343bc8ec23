// Whose invitation is whose, and when its link stops working.
import calls { Edit, ExportCall }
import tasks
import test_tabs { css }
import server/rules
import server/saved_state
import server/scenarios { TestClient, anonymous, checkpoint, kill, start, wait }
import ./account { as_director, mailed_code, signed_in }
import ./hotels { add_hotel }
import ./main { mail_relay, play, with_director }
import ./people { Access, Invitation, Job, id_of, invited }
import ./reset
import ./roles { Role }
import ./state { database }

with scenarios

const directing = Job { role: :director }

fn inviting(name: Str, job: Job = Job {}) -> ExportCall<()> {
  Server.people.invite(Invitation { name, email: "{name}@example.com", job })
}

// This and the next return the code in the link that's mailed.
fn invite(director: TestClient, name: Str, job: Job = Job {}) -> Text {
  since = checkpoint()
  director.send(inviting(name, job: job))
  mailed_code(name, since)
}

fn send_new_link(director: TestClient, name: Str) -> Text {
  since = checkpoint()
  director.send(Server.people.invite_again(id_of(director, name)))
  mailed_code(name, since)
}

// Follows a link, and returns whether it worked.
fn accepts(code: Str) -> Bool {
  anonymous().send(Server.reset.set_password(code, "a-password")) catch e {
    expect e.message.starts_with("This link has been used")
    return false
  }

  true
}

fn listed_names() -> List<Text> { as_director().send(Server.people.list()).map(it => it.name) }

type Removal = disable | demote

fn set_removed(id: Str, how: Removal, is_removed: Bool) {
  match how {
    :disable => as_director().send(Server.people.set_disabled(id, is_removed))
    :demote => {
      change = if is_removed { Edit.of(directing, Job {}) } else { Edit.of(Job {}, directing) }
      _ = as_director().send(Server.people.set_job(id, change))
    }
  }
}

test "removing a director withdraws their invitations for good, and nobody else's" {
  play(() => {
    (dan, dan_id) = invited("Dan", job: directing)
    links = [invite(dan, "Spare", job: directing), invite(dan, "Eve")]
    expect accepts(invite(dan, "Fay"))
    gus_link = invite(as_director(), "Gus")
    how = each(Removal.disable, Removal.demote)
    set_removed(dan_id, how, true)
    expect not links.any(accepts)

    kill()
    start([])
    expect not links.any(accepts)
    set_removed(dan_id, how, false)
    expect not links.any(accepts)
    expect listed_names() == ["Director", "Dan", "Fay", "Gus"]

    expect signed_in("Fay").send(Server.account.me()).name == "Fay"
    expect accepts(gus_link) and accepts(invite(as_director(), "Eve"))
  })
}

test "the screen names whose invitations were withdrawn, until they're invited again or dismissed"
    with test_tabs {
  play(() => {
    (me, (dan, _)) = (as_director(), invited("Dan", job: directing))
    _ = invite(dan, "Spare", job: directing)
    _ = invite(dan, "Eve", job: Job { hotel_id: add_hotel(me, "Abbey") })
    expect accepts(invite(dan, "Fay"))
    _ = invite(me, "Gus")
    tab = me.open_tab("/people")
    expect tab.count(css(".withdrawn")) == 0
    tab.click("Options for Dan")
    if each(Removal.disable, Removal.demote) is :disable {
      tab.click("Disable account")
    } else {
      tab.click("Change job")
      tab.type("Their role", "General manager")
      tab.click("Save")
    }

    spare = "Spare (Spare@example.com), Regional director"
    expect tab.texts(css(".withdrawn li")) == ["Eve (Eve@example.com), Manager of Abbey", spare]
    expect tab.is_focused(css(".withdrawn"))
    expect tab.texts(css("tbody td:first-child")) == ["Dan", "Director", "Fay", "Gus"]

    _ = invite(me, "EVE")
    tab.reload()
    expect tab.texts(css(".withdrawn li")) == [spare]
    tab.click("Dismiss")
    expect tab.count(css(".withdrawn")) == 0
  })
}

test "an invitation belongs to whoever sent its latest link" {
  play(() => {
    (me, (dan, dan_id)) = (as_director(), invited("Dan", job: directing))
    _ = invite(dan, "Eve")
    eves_link = send_new_link(me, "Eve")
    gus_links = [invite(me, "Gus"), send_new_link(dan, "Gus")]
    set_removed(dan_id, :disable, true)
    expect not gus_links.any(accepts) and accepts(eves_link)
    expect listed_names() == ["Director", "Dan", "Eve"]
  })
}

// Like `play`, but a restart leaves the invitations as they were saved before senders were kept.
fn play_forgetting_inviters(scene: fn()) {
  settings = mail_relay()
  scenarios.run(forget_inviters_and_serve, settings: with_director(settings), scene)
}

fn forget_inviters_and_serve() -> u8 {
  forget_inviters() catch e { panic("the senders couldn't be forgotten: {e}") }
  main.main()
}

fn forget_inviters() {
  with saved_state.Store = database.open(state.store_options) {
    database.change(rules.no_caller(), (db, _) => db.inviters.clear())
  }
}

test "an invitation whose sender isn't known goes when any director is removed, and only then" {
  play_forgetting_inviters(() => {
    (me, (_, dan_id), (_, ann_id)) = (as_director(), invited("Dan", job: directing), invited("Ann"))
    eves_link = invite(me, "Eve")
    for name in ["Fay", "Gus"] { _ = invite(me, name, job: directing) }
    start([])
    fays_link = send_new_link(me, "Fay")

    // Ann is a manager, and Gus hasn't joined, so neither of them is a director.
    how = each(Removal.disable, Removal.demote)
    set_removed(ann_id, :disable, true)
    set_removed(id_of(me, "Gus"), how, true)
    expect listed_names() == ["Director", "Dan", "Ann", "Eve", "Fay", "Gus"]

    set_removed(dan_id, how, true)
    expect listed_names() == ["Director", "Dan", "Ann", "Fay"]
    expect not accepts(eves_link) and accepts(fays_link)
  })
}

test "an invitation that's sent just as its director is removed doesn't outlast them" {
  play(() => {
    (me, (dan, dan_id)) = (as_director(), invited("Dan", job: directing))
    demoting = Server.people.set_job(dan_id, Edit.of(directing, Job {}))
    how = each(Removal.disable, Removal.demote)
    replies = simulate(only: [], () => tasks.map_index(2, i => match (i, how) {
      (0, _) => dan.post_call(inviting("Spare", job: directing))
      (_, :disable) => me.post_call(Server.people.set_disabled(dan_id, true))
      (_, :demote) => me.post_call(demoting)
    }))

    expect replies[1].status() == 200 and listed_names() == ["Director", "Dan"]
  })
}

test "an address that's already invited is refused, and its first link still works" with test_tabs {
  play(() => {
    me = as_director()
    abbey = add_hotel(me, "Abbey")
    link = invite(me, "Cat", job: Job { hotel_id: abbey })
    (tab, since) = (me.open_tab("/people"), checkpoint())
    tab.click("Invite someone")
    tab.type("Their name", "Other")
    tab.type("Their email", "CAT@example.com")
    tab.type("Their role", "Regional director")
    tab.click("Send invitation")
    expect listed_names() == ["Director", "Cat"]
    expect tab.texts(css("dialog .field-error")) == [already_invited]

    wait(1m)
    expect since.outgoing_calls("MAIL").is_empty() and accepts(link)
    expect signed_in("Cat").send(Server.account.me())
      == account.Me { name: "Cat", role: :manager, hotel_id: abbey }
  })
}

test "of two directors who invite one address at once, only one does" {
  play(() => {
    (directors, names) = ([as_director(), invited("Dan", job: directing).0], ["Cat", "CAT"])
    replies =
      simulate(only: [], () => tasks.map_index(2, i => directors[i].post_call(inviting(names[i]))))
    expect replies.map(it => it.status()).sorted() == [200, 400]
    expect listed_names()
      == ["Director", "Dan", names[if replies[0].status() == 200 { 0 } else { 1 }]]
  })
}

const already_invited =
  "That address is already invited. Use “Send a new link” or “Change job” in their row of the list."

test "an expired invitation still holds its address, and a withdrawn one doesn't" {
  play(() => {
    (name, respelled) = each(("cat", "CAT"), ("éva", "ÉVA"))
    as_director().send(inviting(name))
    wait(200h)
    me = as_director()
    expect me.send(inviting(respelled, job: directing)) fails e and e.message == already_invited
    me.send(Server.people.withdraw(id_of(me, name)))
    me.send(inviting(respelled, job: directing))
    expect listed_names() == ["Director", respelled]
  })
}

// ## Drawn runs, against a plain model

// The first director, who is never removed, can invite people too.
table Deputy | called: Str {
  first      | "director"
  dan        | "dan"
  di         | "di"
}

type Guest = eve | fay | gus

type Step =
  | invite(by: Deputy, guest: Guest, role: Role)
  | send_new_link(by: Deputy, guest: Guest)
  | accept(guest: Guest)
  | change_job(guest: Guest)
  | withdraw(guest: Guest)
  | remove_or_restore(deputy: Deputy, how: Removal)

// `pending` is who sent their latest link, and its code, until they accept it.
data Account { role: Role, pending: (Deputy, Text)? = none, is_disabled: Bool = false }

data Model { accounts: Map<Text, Account>, ended_links: List<Text> = [] }

fn Model.is_serving(self, deputy: Deputy) -> Bool {
  @accounts.get(deputy.called) == Account { role: :director }
}

fn Model.end_link(edit self, name: Str) {
  if @accounts.get(name)?.pending is some((_, link)) { @ended_links.push(link) }
}

fn Model.withdraw(edit self, name: Str) {
  @end_link(name)
  _ = @accounts.swap_remove(name)
}

fn Model.take_step(edit self, step: Step) {
  me = as_director()
  match step {
    :invite(by, guest, role) => {
      if not @is_serving(by) { return }
      if @accounts.has(guest.name) {
        again = inviting(guest.name.upper_ascii(), job: Job { role })
        expect signed_in(by.called).send(again) fails e and e.kind is :invalid
        return
      }

      link = invite(signed_in(by.called), guest.name, job: Job { role })
      @accounts[guest.name] = Account { role, pending: (by, link) }
    }
    :send_new_link(by, guest) => {
      if not @is_serving(by) or @accounts.get(guest.name)?.pending is none { return }
      @end_link(guest.name)
      @accounts[guest.name].pending = (by, send_new_link(signed_in(by.called), guest.name))
    }
    :accept(guest) => {
      (_, link) = @accounts.get(guest.name)?.pending else return
      expect accepts(link)
      @accounts[guest.name].pending = none
    }
    :change_job(guest) => {
      was = @accounts.get(guest.name)?.role else return
      role = if was is :director { Role.manager } else { Role.director }
      change = Edit.of(Job { role: was }, Job { role })
      _ = me.send(Server.people.set_job(id_of(me, guest.name), change))
      @accounts[guest.name].role = role
    }
    :withdraw(guest) => {
      if @accounts.get(guest.name)?.pending is none { return }
      me.send(Server.people.withdraw(id_of(me, guest.name)))
      @withdraw(guest.name)
    }
    :remove_or_restore(deputy, how) => {
      if deputy is :first { return }
      edit account = @accounts[deputy.called]
      is_removed = if how is :disable { not account.is_disabled } else { account.role is :director }
      set_removed(id_of(me, deputy.called), how, is_removed)
      match how {
        :disable => account.is_disabled = is_removed
        :demote => account.role = if is_removed { :manager } else { :director }
      }
    }
  }

  for guest in Guest.all {
    if @accounts.get(guest.name)?.pending is some((by, _)) and not @is_serving(by) {
      @withdraw(guest.name)
    }
  }
}

fn Account.access(self) -> Access {
  if @is_disabled { :disabled } else if @pending is none { :active } else { :invited }
}

test "a link works just as long as whoever sent it has been an enabled director ever since" (
  steps: [Step; 24],
) {
  set_time_limit(5m)
  play(() => {
    for name in ["dan", "di"] { _ = invited(name, job: directing) }
    var model = Model {
      accounts: Map.of(Deputy.all, it => (Text(it.called), Account { role: :director })),
    }

    for step in steps {
      model.take_step(step)
      everyone = as_director().send(Server.people.list())
      expect everyone.map(it => (it.name.lower_ascii(), it.job.role.name, it.access.name)).sorted()
        == model.accounts.map((name, it) => (copy name, it.role.name, it.access().name)).sorted()
    }

    expect not model.ended_links.any(accepts)
    for guest in Guest.all { model.take_step(:accept(guest)) }
  })
}
