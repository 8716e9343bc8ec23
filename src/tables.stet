// The tables of the months that have closed.
import calls
import time { YearMonth }
import server/backend { User }
import ../share/averages { Averages }
import ../share/measure { Measure }
import ../share/standings { Standing }
import ./access
import ./access { Insider }
import ./state { State }

pub data MonthTable {
  month: YearMonth,
  closed_months: List<YearMonth>,
  measures: List<Measure>,
  standings: List<Standing>,
  averages: Averages,
  places_gained: Map<Text, Int>,  // since the closed month before, by the id of a hotel in both
}

// Gives the latest month's table unless another is asked for, or none if no month has closed.
export query of_month(user: User, db: State, asked: YearMonth?) -> MonthTable? {
  // The table comes from what was saved when that month closed, and not from today's league.
  claim if succeeds and result is some(table) {
    (asked is none or asked == table.month)
      and db.closed.row(table.month.first_day()) is some(closed)
      and table.measures == closed.contest.measures
      and table.standings == closed.contest.standings()
      and averages.are_all_of(table.averages, table.month, closed.contest)
  }

  insider = access.insider(db, user)
  closed_months = access.closed_months(db, insider)
  month = try (asked else closed_months.last())
  contest = access.closed_contest(db, insider, month)
  standings = contest.standings()
  MonthTable {
    month,
    closed_months,
    measures: contest.measures,
    places_gained: places_gained(db, insider, month, standings),
    standings,
    averages: averages.of_month(month, contest),
  }
}

pub fn places_gained(
  db: State,
  insider: Insider,
  month: YearMonth,
  standings: [Standing],
) -> Map<Text, Int> {
  var gained = Map<Text, Int>()
  previous = access.closed_before(db, insider, month)?.contest else return gained
  for then in previous.standings() {
    now = standings.first_where(it => it.id == then.id) else continue
    gained[now.id] = then.place.number - now.place.number
  }

  gained
}
