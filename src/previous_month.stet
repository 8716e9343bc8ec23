// What the form and the review show as last time's: the figures and averages of the latest month
// that closed before the open one.
import time { YearMonth }
import server/backend { User }
import ../share/averages { Averages }
import ../share/measure { Measure }
import ../share/standings { Contest }
import ./access
import ./state { OpenMonth, State }

// `contest` has only the measures that carry over to today's. So whatever hides a figure hides its
// average too.
pub type PreviousMonth { month: YearMonth, contest: Contest }

// Returns none if no month closed before this one.
pub fn before(db: State, user: User, open: OpenMonth) -> PreviousMonth? {
  // Nothing is shown beside a measure that has since come to mean something else.
  claim if succeeds and result is some(previous) {
    previous.month != open.month
      and db.closed.row(previous.month.first_day()) is some(closed)
      and previous.contest.entrants == closed.contest.entrants
      and every then in previous.contest.measures {
        closed.contest.measures.has(then)
          and db.measures.any(now => now.id == then.id and measures_the_same(then, now))
      }
  }

  var closed = try access.closed_before(db, access.insider(db, user), open.month)
  closed.contest.measures.retain(then => db.measures.any(now => then.carries_over_to(now)))
  PreviousMonth { month: closed.month, contest: closed.contest }
}

// A hotel's figures as that month's table writes them, by the id of their measure.
pub fn PreviousMonth.figures_of(self, hotel_id: Str) -> Map<Text, Text> {
  claim every id, _ in result { @contest.measures.any(it => it.id == id) }

  var shown = Map<Text, Text>()
  hotel = @contest.entrant(hotel_id) else return shown
  for chosen in @contest.measures {
    shown[chosen.id] = chosen.definition.show(hotel.figure(chosen) else continue)
  }

  shown
}

pub fn PreviousMonth.averages(self) -> Averages {
  claim averages.are_all_of(result, @month, @contest)

  averages.of_month(@month, @contest)
}

// Only a switch between typed and worked out may tell them apart, besides range and precision.
spec fn measures_the_same(then: Measure, now: Measure) -> Bool {
  (a, b) = (then.definition, now.definition)
  a.name == b.name
    and a.unit == b.unit
    and a.better == b.better
    and (a.ratio is none or b.ratio is none or a.ratio == b.ratio)
}
