// Who may see and do what. Queries and mutations get their rows from these functions, and don't
// test the user themselves.
import calls
import time { YearMonth }
import server/backend { Staff, Tx, User }
import server/private_rows
import ../share/month_names { month_title }
import ../share/standings { Contest }
import ./roles { Role }
import ./state { Hotel, Report, State }

// ## Hotels

pub fn hotels(db: State, _director: Staff) -> Map<Text, Hotel> { db.hotels.all().to_map() }

pub fn hotel(db: State, _director: Staff, id: Str) -> Hotel {
  db.hotels.get(id) else fail calls.not_found("There's no such hotel.")
}

pub fn competing_hotels(db: State, director: Staff) -> Map<Text, Hotel> {
  var competing = hotels(db, director)
  competing.retain((_, it) => not it.is_retired)
  competing
}

// ## The open month

pub fn own_hotel(db: State, user: User) -> Text {
  db.hotel_of(user.id) else fail calls.forbidden("You don't manage a hotel in this league.")
}

pub fn check_manages(db: State, tx: Tx, hotel_id: Str) {
  if tx.role >= Role.director.rank or db.hotel_of(tx.user_id) != hotel_id {
    fail calls.forbidden("Only that hotel's own manager can enter its figures.")
  }
}

// A manager may have been promoted since they sent their figures.
pub fn check_may_approve(tx: Tx, sent: Report) {
  if sent.sent_by == tx.user_id or sent.senders.has(tx.user_id) {
    fail calls.forbidden(
      "You sent these figures or an earlier version of them, so another director has to approve them."
    )
  }
}

// Returns none if the hotel has sent nothing for the open month, or if it's a rival of the user's.
pub fn report(db: State, user: User, hotel_id: Str) -> Report? {
  claim if result is not none {
    user.role >= Role.director.rank or db.postings.row(user.id) == hotel_id
  }

  if user.role < Role.director.rank and db.hotel_of(user.id) != hotel_id { return none }
  stored = try db.reports.get(hotel_id)
  stored.read(private_rows.read_as(hotel_id))
}

// ## Closed months

// A director, or the manager of a hotel in the league. Only this module can make one.
pub check Insider {}

pub fn insider(db: State, user: User) -> Insider {
  if user.role < Role.director.rank { _ = own_hotel(db, user) }
  Insider {}
}

// Oldest first.
pub fn closed_months(db: State, _insider: Insider) -> List<YearMonth> {
  db.closed.all().keys().map(day => day.year_month())
}

pub fn closed_contest(db: State, _insider: Insider, month: YearMonth) -> Contest {
  db.closed.get(month.first_day())?.contest
    else fail calls.not_found("{month_title(month)} hasn't been closed, so it has no results.")
}

pub data DatedContest { month: YearMonth, contest: Contest }

// The latest that closed before this month.
pub fn closed_before(db: State, insider: Insider, later: YearMonth) -> DatedContest? {
  claim if result is some(found) {
    found.month != later and db.closed.row(found.month.first_day())?.contest == found.contest
  }

  month = try closed_months(db, insider).last_where(it => it < later)
  DatedContest { month, contest: try db.closed.get(month.first_day())?.contest }
}
