// How one hotel did in a closed month. It all follows from the table, so rivals may see it too.
import calls
import time { YearMonth }
import server/backend { User }
import ../share/advice { Chance, Threat }
import ../share/month_names { month_title }
import ../share/standings { Contest, Standing }
import ./access
import ./state { State }
import ./tables

pub data Scorecard {
  month: YearMonth,
  months: List<YearMonth>,  // the closed ones that it competed in
  contest: Contest,
  standing: Standing,
  standings: List<Standing>,
  places_gained: Int?,
  chances: List<Chance>,
  threats: List<Threat>,
}

// Gives the hotel's latest month unless another is asked for, or none if it has had none.
export query of_hotel(user: User, db: State, id: Text, asked: YearMonth?) -> Scorecard? {
  // The advice is for the hotel that was asked for, and comes from one closed month alone.
  claim if succeeds and result is some(card) {
    (asked is none or asked == card.month)
      and db.closed.row(card.month.first_day())?.contest == card.contest
      and any hotel in card.contest.entrants {
        hotel.id == id
          and card.chances == advice.chances(card.contest, hotel)
          and card.threats == advice.threats(card.contest, hotel)
      }
  }

  claim if succeeds and result is some(card) {
    card.standings == card.contest.standings() and card.standing == card.contest.standing_of(id)
  }

  insider = access.insider(db, user)
  if not db.hotels.has(id) { fail calls.not_found("There's no such hotel.") }
  months = access.closed_months(db, insider)
    .filter(it => access.closed_contest(db, insider, it).entrant(id) is not none)
  month = try (asked else months.last())
  contest = access.closed_contest(db, insider, month)
  hotel = contest.entrant(id)
    else fail calls.not_found("That hotel didn't compete in {month_title(month)}.")
  standings = contest.standings()
  Scorecard {
    month,
    months,
    standing: contest.standing_of(id),
    places_gained: tables.places_gained(db, insider, month, standings).get(id),
    chances: advice.chances(contest, hotel),
    threats: advice.threats(contest, hotel),
    standings,
    contest,
  }
}
