// Where a hotel's nearest points are, to gain and to lose, across all the measures.
import ./margins
import ./measure { Amount, Figure, Measure }
import ./points { beats, half_points }
import ./standings { Contest, Entrant, Place }

// An improvement on one measure, and what it would have earned if nothing else had changed.
pub data Chance {
  measure: Measure,
  own: Figure?,
  target: Figure,
  passed: List<Text>,
  drawn_level_with: List<Text>,
  half_points_gained: Int,
  new_place: Place,
}

// The rivals that are level on one measure, or next behind, and what it costs if they pass.
pub data Threat {
  measure: Measure,
  own: Figure,
  chasing: Figure,
  rivals: List<Text>,
  half_points_at_risk: Int,
}

// Returns a chance for each measure that has one, nearest first. Those that only draw level follow
// those that pass. A missing figure is at no known distance, so it comes last.
pub fn chances(contest: Contest, hotel: Entrant) -> List<Chance> {
  contest.measures.filter_map(it => chance_on(contest, hotel, it)).sorted_by(it => {
    distance = if it.own is some(own) { relative_gap(it.measure, own, it.target) } else { 0 }
    (it.own is none, it.passed.is_empty(), distance, -it.half_points_gained)
  })
}

// Returns a threat for each measure that has one, nearest first.
pub fn threats(contest: Contest, hotel: Entrant) -> List<Threat> {
  contest.measures
    .filter_map(it => threat_on(contest, hotel, it))
    .sorted_by(it => (relative_gap(it.measure, it.own, it.chasing), -it.half_points_at_risk))
}

pub fn gap(from: Amount, to: Amount) -> Amount { (to - from).abs() }

// A figure has at most 10^11 hundredths, so two shares that differ do so by at least 1 in 10^22.
const parts: i128 = 10_000_000_000_000_000_000_000

// Measures have different units, so gaps are compared as shares of the hotel's own figure.
fn relative_gap(chosen: Measure, own: Figure, other: Figure) -> i128 {
  i128(gap(own, other).units) * parts / i128(magnitude(chosen, own))
}

// A figure of zero counts as the smallest that isn't.
fn magnitude(chosen: Measure, own: Figure) -> Int {
  max(own.units.abs(), chosen.definition.precision.step)
}

fn chance_on(contest: Contest, hotel: Entrant, chosen: Measure) -> Chance? {
  (better, own) = (chosen.definition.better, hotel.figure(chosen))
  rivals = contest.entrants.filter(it => it.id != hotel.id)
  figures = rivals.map(it => it.figure(chosen))
  target = try margins.target(chosen.definition, own, figures)
  Chance {
    measure: chosen,
    own,
    target,
    passed: names_where(
      rivals,
      chosen,
      it => beats(better, target, it) and not beats(better, own, it),
    ),
    drawn_level_with: names_where(rivals, chosen, it => it == target),
    half_points_gained: half_points(better, target, figures) - half_points(better, own, figures),
    new_place: contest.with_figure(hotel.id, chosen.id, target).standing_of(hotel.id).place,
  }
}

fn threat_on(contest: Contest, hotel: Entrant, chosen: Measure) -> Threat? {
  own = try hotel.figure(chosen)
  others = contest.entrants.filter(it => it.id != hotel.id)
  chasing =
    try margins.nearest_chaser(chosen.definition, own, others.filter_map(it => it.figure(chosen)))
  rivals = names_where(others, chosen, it => it == chasing)

  // A rival that's level has already taken half its point, and one can't pass a figure at the
  // limit.
  is_only_half = chasing == own or own == margins.best_figure(chosen.definition)
  half_points_at_risk = rivals.size * (if is_only_half { 1 } else { 2 })
  Threat { measure: chosen, own, chasing, rivals, half_points_at_risk }
}

fn names_where(hotels: [Entrant], chosen: Measure, matches: fn(Figure?) -> Bool) -> List<Text> {
  hotels.filter(it => matches(it.figure(chosen))).map(it => it.name).sorted()
}
