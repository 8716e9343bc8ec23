// Opening a month for figures.
import calls { Edit, Seen }
import time { Date, YearMonth }
import server/backend { Staff, Tx }
import ../share/month_names { month_title }
import ./access
import ./state { database, OpenMonth, State }

// How far a director has got with setting up the league.
pub data Setup { measures: Int, hotels: Int, hotels_with_managers: Int, closed: List<YearMonth> }

export query setup(director: Staff) -> Setup {
  enabled = database.members().list().items.filter(it => not it.disabled).map(it => it.id)
  setup_of(database.state(), director, enabled)
}

fn setup_of(db: State, director: Staff, user_ids: [Text]) -> Setup {
  (competing, posted) =
    (access.competing_hotels(db, director), user_ids.filter_map(id => db.hotel_of(id)))
  Setup {
    measures: db.measures.size,
    hotels: competing.size,
    hotels_with_managers: competing.count((id, _) => posted.has(id)),
    closed: db.closed.all().keys().map(day => day.year_month()),
  }
}

export mutation open(director: Staff, edit db: State, edit tx: Tx, month: YearMonth, due: Date) {
  if db.open is some(other) {
    fail calls.invalid("{month_title(other.month)} is already open.")
  }

  if db.measures.is_empty() or access.competing_hotels(db, director).size < 2 {
    fail calls.invalid("A league needs at least one measure and two hotels.")
  }

  if db.closed.has(month.first_day()) {
    fail calls.invalid("{month_title(month)} is closed, and its table is final.", field: "month")
  }

  if month.first_day() > time.date(tx.now) {
    fail calls.invalid("{month_title(month)} hasn't begun yet.", field: "month")
  }

  check_due_date(month, due)
  db.open = OpenMonth { month, due }
}

export mutation set_due(
  _director: Staff,
  edit db: State,
  month: YearMonth,
  change: Edit<Date>,
) -> Date {
  due = change.over(open_month(db, month).due)
  check_due_date(month, due)
  db.open = OpenMonth { month, due }
  due
}

fn check_due_date(month: YearMonth, due: Date) {
  if due < month.first_day() {
    fail calls.invalid("Figures can't be due before {month_title(month)} begins.")
  }
}

// Each call names the month that its screen showed, so that a late one can't land in the next.
pub fn open_month(db: State, month: YearMonth) -> OpenMonth {
  if db.open is some(current) and current.month == month { return current }
  fail calls.invalid("{month_title(month)} isn't open any more, so nothing was saved.")
}
