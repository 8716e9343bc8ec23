// Proves that no reply tells a manager anything about a rival's report for the open month, and
// that outsiders are shown nothing. Nothing calls this code.
import calls { CallError, Edit }
import error
import time { YearMonth }
import server/backend { Tx, User }
import server/private_rows { Private }
import ../share/names { Name }
import ./account
import ./reports { Sheet }
import ./roles { Role }
import ./scorecards
import ./seasons
import ./state { Report, State }
import ./tables

// Any report at all for one hotel, or none. So it covers the figures and both notes, and whether
// they've been sent, approved or sent back.
pub data Secret { hotel_id: Text, report: Private<Report>? }

type Outcome<T, E> = replied(T) | refused(E)

fn outcome<T, E>(call: fn() -> T fails E) -> Outcome<T, E> {
  :replied(call() catch refusal { return :refused(refusal) })
}

// This doesn't ask access.stet, or a mistake there would change the rule along with the code.
fn Secret.is_open_to(self, user: User, db: State) -> Bool {
  user.role >= Role.director.rank or db.postings.get(user.id) == @hotel_id
}

fn Secret.save(self, edit db: State) {
  if @report is some(row) { db.reports.put(@hotel_id, row) } else { db.reports.remove(@hotel_id) }
}

// Makes a call with the secret and without it. A refusal is compared just as a reply is.
// allow(lost-edit): Only the replies are wanted.
fn is_unmoved<T, E>(
  db: State,
  secret: Secret,
  call: fn(edit State) -> T fails E,
) -> ProofOnly<Bool> {
  var one = copy db, other = copy db
  secret.save(edit other)
  (first, second) = (outcome(() => call(edit one)), outcome(() => call(edit other)))
  proof_only(identical(first, second))
}

// Every export that a manager may call and that's given the State. Add a case for each new one.
pub type Call =
  | me
  | rename(change: Edit<Name>)
  | own_report
  | send(hotel_id: Text, month: YearMonth, change: Edit<Sheet>)
  | month_table(asked: YearMonth?)
  | scorecard(hotel_id: Text, asked: YearMonth?)
  | season(asked: Int?)

pub fn rivals_report_changes_no_reply(
  db: State,
  edit tx: Tx,
  user: User,
  secret: Secret,
  call: Call,
) -> ProofOnly<Bool> fails nothing {
  claim result

  if secret.is_open_to(user, db) { return proof_only(true) }
  match call {
    :me => is_unmoved(db, secret, it => account.me(user, it))
    :rename(change) => is_unmoved(db, secret, it => account.rename(user, edit it, change))
    :own_report => is_unmoved(db, secret, it => reports.mine(user, it))
    :send(hotel_id, month, change) =>
      is_unmoved(db, secret, it => reports.send(user, edit it, edit tx, hotel_id, month, change))
    :month_table(asked) => is_unmoved(db, secret, it => tables.of_month(user, it, asked))
    :scorecard(id, asked) => is_unmoved(db, secret, it => scorecards.of_hotel(user, it, id, asked))
    :season(asked) => is_unmoved(db, secret, it => seasons.of_year(user, it, asked))
  }
}

// A manager with no hotel in the league is refused before they can learn that something's missing.
pub fn outsider_is_refused(
  db: State,
  user: User,
  hotel_id: Text,
  month: YearMonth?,
  year: Int?,
) -> Bool fails nothing {
  claim result

  has_hotel = db.postings.get(user.id) is some(id) and db.hotels.get(id)?.is_retired == false
  if has_hotel or user.role >= Role.director.rank { return true }
  is_forbidden(() => reports.mine(user, db))
    and is_forbidden(() => tables.of_month(user, db, month))
    and is_forbidden(() => scorecards.of_hotel(user, db, hotel_id, month))
    and is_forbidden(() => seasons.of_year(user, db, year))
}

fn is_forbidden<T>(call: fn() -> T fails CallError | error.Error) -> Bool {
  _ = call() catch refusal { return refusal is CallError { kind: :forbidden, .. } }
  false
}
