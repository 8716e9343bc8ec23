// Where a hotel's nearest points are, to gain and to lose, across all the measures.
import ./margins
import ./measure { Amount, Figure, Measure }
import ./points { beats, half_points }
import ./standings { Contest, Entrant, Place }

// An improvement on one measure, and what it would have earned if nothing else had changed.
pub data Chance {
  measure: Measure,
  own: Figure?,
  target: Figure,
  passed: List<Text>,
  drawn_level_with: List<Text>,
  half_points_gained: Int,
  new_place: Place,
}

// The rivals that are level on one measure, or next behind, and what it costs if they pass.
pub data Threat {
  measure: Measure,
  own: Figure,
  chasing: Figure,
  rivals: List<Text>,
  half_points_at_risk: Int,
}

// Returns a chance for each measure that has one, nearest first. Those that only draw level follow
// those that pass. A missing figure is at no known distance, so it comes last.
pub fn chances(contest: Contest, hotel: Entrant) -> List<Chance> {
  claim every i in 0..result.size {
    every j in 0..i { result[j].may_precede(result[i]) }
  }

  found = contest.measures.filter_map(it => chance_on(contest, hotel, it)).sorted_by(it => {
    distance = if it.own is some(own) { relative_gap(it.measure, own, it.target) } else { 0 }
    (it.own is none, it.passed.is_empty(), distance, -it.half_points_gained)
  })

  prove every i in 0..found.size {
    every j in 0..i { found[j].may_precede(found[i]) }
  } by {
    if found[j].own is some(a) and found[i].own is some(b) {
      shares_keep_their_order(
        share(found[i].measure, b, found[i].target),
        share(found[j].measure, a, found[j].target),
      )
    }
  }

  found
}

// Returns a threat for each measure that has one, nearest first.
pub fn threats(contest: Contest, hotel: Entrant) -> List<Threat> {
  claim every i in 0..result.size {
    every j in 0..i { result[j].may_precede(result[i]) }
  }

  // A manager is never told to watch a rival that's behind while another is level.
  claim if result.any(it => it.chasing == it.own) { result[0].chasing == result[0].own }

  found = contest.measures
    .filter_map(it => threat_on(contest, hotel, it))
    .sorted_by(it => (relative_gap(it.measure, it.own, it.chasing), -it.half_points_at_risk))
  prove every i in 0..found.size {
    every j in 0..i { found[j].may_precede(found[i]) }
  } by {
    shares_keep_their_order(
      share(found[i].measure, found[i].own, found[i].chasing),
      share(found[j].measure, found[j].own, found[j].chasing),
    )
  }

  found
}

pub fn gap(from: Amount, to: Amount) -> Amount { (to - from).abs() }

// A figure has at most 10^11 hundredths, so two shares that differ do so by at least 1 in 10^22.
const parts: i128 = 10_000_000_000_000_000_000_000

// Measures have different units, so gaps are compared as shares of the hotel's own figure.
fn relative_gap(chosen: Measure, own: Figure, other: Figure) -> i128 {
  claim result == share(chosen, own, other).in_parts()

  i128(gap(own, other).units) * parts / i128(magnitude(chosen, own))
}

// A figure of zero counts as the smallest that isn't.
fn magnitude(chosen: Measure, own: Figure) -> Int {
  max(own.units.abs(), chosen.definition.precision.step)
}

fn chance_on(contest: Contest, hotel: Entrant, chosen: Measure) -> Chance? {
  (better, own) = (chosen.definition.better, hotel.figure(chosen))
  rivals = contest.entrants.filter(it => it.id != hotel.id)
  figures = rivals.map(it => it.figure(chosen))
  target = try margins.target(chosen.definition, own, figures)
  Chance {
    measure: chosen,
    own,
    target,
    passed: names_where(
      rivals,
      chosen,
      it => beats(better, target, it) and not beats(better, own, it),
    ),
    drawn_level_with: names_where(rivals, chosen, it => it == target),
    half_points_gained: half_points(better, target, figures) - half_points(better, own, figures),
    new_place: contest.with_figure(hotel.id, chosen.id, target).standing_of(hotel.id).place,
  }
}

fn threat_on(contest: Contest, hotel: Entrant, chosen: Measure) -> Threat? {
  own = try hotel.figure(chosen)
  others = contest.entrants.filter(it => it.id != hotel.id)
  chasing =
    try margins.nearest_chaser(chosen.definition, own, others.filter_map(it => it.figure(chosen)))
  rivals = names_where(others, chosen, it => it == chasing)

  // A rival that's level has already taken half its point, and one can't pass a figure at the
  // limit.
  is_only_half = chasing == own or own == margins.best_figure(chosen.definition)
  half_points_at_risk = rivals.size * (if is_only_half { 1 } else { 2 })
  Threat { measure: chosen, own, chasing, rivals, half_points_at_risk }
}

fn names_where(hotels: [Entrant], chosen: Measure, matches: fn(Figure?) -> Bool) -> List<Text> {
  hotels.filter(it => matches(it.figure(chosen))).map(it => it.name).sorted()
}

// ## What the claims mean

// A gap as an exact fraction of the hotel's own figure.
spec data Share { gap: Int, of: Int }

spec fn share(chosen: Measure, own: Figure, other: Figure) -> Share {
  Share {
    gap: max(own.units - other.units, other.units - own.units),
    of: max(max(own.units, -own.units), chosen.definition.precision.step),
  }
}

spec fn Share.is_below(self, other: Share) -> Bool { @gap * other.of < other.gap * @of }

spec fn Chance.may_precede(self, next: Chance) -> Bool {
  if (@own is none) != (next.own is none) { return next.own is none }
  if @passed.is_empty() != next.passed.is_empty() { return next.passed.is_empty() }
  (some(own), some(next_own)) = (@own, next.own) else return true
  not share(next.measure, next_own, next.target).is_below(share(@measure, own, @target))
}

spec fn Threat.may_precede(self, next: Threat) -> Bool {
  not share(next.measure, next.own, next.chasing).is_below(share(@measure, @own, @chasing))
}

// ## Lemmas

spec fn Share.in_parts(self) -> Int {
  if @of > 0 { @gap * parts / @of } else { 0 }
}

proof fn shares_keep_their_order(a: Share, b: Share) {
  require a.gap >= 0, b.gap >= 0, 0 < a.of <= 100_000_000_000, 0 < b.of <= 100_000_000_000
  claim if a.is_below(b) { a.in_parts() < b.in_parts() }

  if a.is_below(b) {
    spec rounded = a.in_parts()
    prove a.of * b.of <= parts
    prove rounded * a.of <= a.gap * parts
    scaling_keeps_order(rounded * a.of, a.gap * parts, b.of)
    prove (rounded + 1) * b.of * a.of <= b.gap * parts * a.of
    scaling_keeps_order((rounded + 1) * b.of, b.gap * parts, a.of)
    prove (rounded + 1) * b.of <= b.gap * parts
  }
}
