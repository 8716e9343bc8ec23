// Where a hotel's nearest points are, to gain and to lose, across all the measures.
import ./counts { Counts, Recount, Top, figure_of, reachable_limit }
import ./margins
import ./measure { Amount, Definition, Direction, Figure, Measure }
import ./names { alphabetical }
import ./points { beats, half_points }
import ./standings { Contest, Entrant, Place }

// An improvement on one measure, and what it would have earned if nothing else had changed.
pub data Chance {
  measure: Measure,
  own: Figure?,
  target: Figure,
  recount: Recount? = none,  // how to reach the target, if the hotel has counts
  passed: List<Text>,
  drawn_level_with: List<Text>,
  half_points_gained: Int,
  new_place: Place,
}

// The rivals that are level on one measure, or next behind, and what it costs if they pass.
pub data Threat {
  measure: Measure,
  own: Figure,
  chasing: Figure,
  rivals: List<Text>,
  half_points_at_risk: Int,
  slip: Recount? = none,  // the least change in the hotel's own count that would have cost points
}

// Returns a chance for each measure that has one, nearest first. Those that only draw level follow
// those that pass. A missing figure is at no known distance, so it comes last.
pub fn chances(contest: Contest, hotel: Entrant) -> List<Chance> {
  claim every chance in result {
    contest.measures.has(chance.measure) and chance.is_true_of(contest, hotel)
  }

  // Nobody is sent after a worked-out figure that no counts give, unless it's over the limit.
  claim every chance in result {
    if chance.measure.definition.ratio is not none and chance.target <= reachable_limit {
      any sent: Counts { figure_of(chance.measure.definition, sent) == chance.target }
    }
  }

  // With that figure, the table would have given the hotel just the points and the place promised.
  claim if competes_in(contest, hotel) {
    every chance in result { chance.pays_off(contest, hotel) }
  }

  // No measure is left out on which any figure that the hotel could send would gain points.
  claim every chosen in contest.measures {
    if can_gain(contest, hotel, chosen) { result.any(it => it.measure == chosen) }
  }

  claim every i in 0..result.size {
    every j in 0..i { result[j].may_precede(result[i]) }
  }

  found = contest.measures.filter_map(it => chance_on(contest, hotel, it)).sorted_by(it => {
    distance = if it.own is some(own) { relative_gap(it.measure, own, it.target) } else { 0 }
    (it.own is none, it.passed.is_empty(), distance, -it.half_points_gained)
  })

  prove every chance in found {
    if chance.measure.definition.ratio is not none and chance.target <= reachable_limit {
      any sent: Counts { figure_of(chance.measure.definition, sent) == chance.target }
    }
  } by {
    counts.some_counts_give(chance.measure.definition, chance.target)
  }

  prove every i in 0..found.size {
    every j in 0..i { found[j].may_precede(found[i]) }
  } by {
    if found[j].own is some(a) and found[i].own is some(b) {
      shares_keep_their_order(
        share(found[i].measure, b, found[i].target),
        share(found[j].measure, a, found[j].target),
      )
    }
  }

  found
}

// Returns a threat for each measure that has one, nearest first.
pub fn threats(contest: Contest, hotel: Entrant) -> List<Threat> {
  claim every threat in result {
    contest.measures.has(threat.measure) and threat.is_true_of(contest, hotel)
  }

  // No measure is left out on which a rival that reported could take points by improving.
  claim every chosen in contest.measures {
    if can_lose(contest, hotel, chosen) { result.any(it => it.measure == chosen) }
  }

  claim every i in 0..result.size {
    every j in 0..i { result[j].may_precede(result[i]) }
  }

  // A manager is never told to watch a rival that's behind while another is level.
  claim if result.any(it => it.chasing == it.own) { result[0].chasing == result[0].own }

  found = contest.measures
    .filter_map(it => threat_on(contest, hotel, it))
    .sorted_by(it => (relative_gap(it.measure, it.own, it.chasing), -it.half_points_at_risk))
  prove every i in 0..found.size {
    every j in 0..i { found[j].may_precede(found[i]) }
  } by {
    shares_keep_their_order(
      share(found[i].measure, found[i].own, found[i].chasing),
      share(found[j].measure, found[j].own, found[j].chasing),
    )
  }

  found
}

pub fn gap(from: Amount, to: Amount) -> Amount { (to - from).abs() }

// A figure has at most 10^11 hundredths, so two shares that differ do so by at least 1 in 10^22.
const parts: i128 = 10_000_000_000_000_000_000_000

// Measures have different units, so gaps are compared as shares of the hotel's own figure.
fn relative_gap(chosen: Measure, own: Figure, other: Figure) -> i128 {
  claim result == share(chosen, own, other).in_parts()

  i128(gap(own, other).units) * parts / i128(magnitude(chosen, own))
}

// A figure of zero counts as the smallest that isn't.
fn magnitude(chosen: Measure, own: Figure) -> Int {
  max(own.units.abs(), chosen.definition.precision.step)
}

fn chance_on(contest: Contest, hotel: Entrant, chosen: Measure) -> Chance? {
  claim if result is some(chance) {
    chance.measure == chosen and chance.is_true_of(contest, hotel)
  }

  claim if result is some(chance) and competes_in(contest, hotel) and contest.measures.has(chosen) {
    chance.pays_off(contest, hotel)
  }

  claim if can_gain(contest, hotel, chosen) { result is not none }

  (better, own) = (chosen.definition.better, hotel.figure(chosen))
  rivals = contest.entrants.filter(it => it.id != hotel.id)
  figures = rivals.map(it => it.figure(chosen))
  (target, recount) = try aim_on(hotel, chosen, figures)
  passed = rivals.filter(
    it => beats(better, target, it.figure(chosen)) and not beats(better, own, it.figure(chosen))
  )
  prove identical(passed, rivals.filter(it => passes(hotel, chosen, target, it)))
  improved = contest.with_figure(hotel.id, chosen.id, target)
  prove figures == contest.rival_figures(chosen, hotel.id)
  prove if competes_in(contest, hotel) and contest.measures.has(chosen) {
    every now in improved.entrants {
      if now.id == hotel.id {
        improved.total_of(now) - contest.total_of(hotel)
          == half_points(better, target, figures) - half_points(better, own, figures)
      }
    }
  } by {
    total_follows_own_figure(contest, improved, hotel, chosen, target)
  }

  Chance {
    measure: chosen,
    own,
    target,
    recount,
    passed: sorted_names(passed),
    drawn_level_with: sorted_names(rivals.filter(it => it.figure(chosen) == target)),
    half_points_gained: half_points(better, target, figures) - half_points(better, own, figures),
    new_place: improved.standing_of(hotel.id).place,
  }
}

// Returns the figure to aim for, and for a hotel that has counts, the count that gives it.
fn aim_on(hotel: Entrant, chosen: Measure, rivals: [Figure?]) -> (Figure, Recount?)? {
  own = hotel.figure(chosen)
  sent = hotel.counts.get(chosen.id)
    else return (try margins.target(chosen.definition, own, rivals), none)
  figure = own else panic("counts are only saved with their figure")
  recount = try margins.count_target(chosen.definition, sent, figure, rivals)
  (recount.figure, recount)
}

fn threat_on(contest: Contest, hotel: Entrant, chosen: Measure) -> Threat? {
  claim if result is some(threat) {
    threat.measure == chosen and threat.is_true_of(contest, hotel)
  }

  claim if can_lose(contest, hotel, chosen) { result is not none }

  own = try hotel.figure(chosen)
  others = contest.entrants.filter(it => it.id != hotel.id)
  chasing =
    try margins.nearest_chaser(chosen.definition, own, others.filter_map(it => it.figure(chosen)))
  rivals = sorted_names(others.filter(it => it.figure(chosen) == chasing))

  // A rival that's level has already taken half its point, and one can't pass a figure at the
  // limit.
  is_only_half = chasing == own or own == margins.best_stated(chosen.definition)
  half_points_at_risk = rivals.size * (if is_only_half { 1 } else { 2 })
  spec figures = contest.rival_figures(chosen, hotel.id)
  prove rivals.size == figures.count(it => it == chasing)
  prove figures.has(chasing)
  prove every reached: Figure {
    loss(chosen.definition.better, own, figures, chasing, reached)
      == rivals.size * loss_to_one(chosen.definition.better, own, chasing, reached)
  } by {
    each_rival_costs_the_same(chosen.definition.better, own, figures, chasing, reached)
  }

  slip = slip_on(contest, hotel, chosen, own)
  Threat { measure: chosen, own, chasing, rivals, half_points_at_risk, slip }
}

fn slip_on(contest: Contest, hotel: Entrant, chosen: Measure, own: Figure) -> Recount? {
  require hotel.figure(chosen) == own
  claim is_least_slip(result, contest, hotel, chosen)

  sent = try hotel.counts.get(chosen.id)
  figures = contest.entrants.filter(it => it.id != hotel.id).map(it => it.figure(chosen))
  margins.costly_slip(chosen.definition, sent, own, figures)
}

fn sorted_names(hotels: [Entrant]) -> List<Text> {
  claim is_permutation(result, hotels.map(it => it.name))

  hotels.map(it => it.name).sorted_by(it => alphabetical(it))
}

// ## What the claims mean

pub spec fn competes_in(contest: Contest, hotel: Entrant) -> Bool {
  contest.has_distinct_ids() and any it in contest.entrants { identical(it, hotel) }
}

// The half points that another figure on one measure would gain.
spec fn gain(contest: Contest, hotel: Entrant, chosen: Measure, figure: Figure) -> Int {
  (better, rivals) = (chosen.definition.better, contest.rival_figures(chosen, hotel.id))
  half_points(better, figure, rivals) - half_points(better, hotel.figure(chosen), rivals)
}

spec fn can_gain(contest: Contest, hotel: Entrant, chosen: Measure) -> Bool {
  if hotel.counts.get(chosen.id) is some(sent) {
    return any top: Top {
      figure_of(chosen.definition, sent.with_top(top)) is some(figure)
        and gain(contest, hotel, chosen, figure) > 0
    }
  }

  any figure: Figure {
    chosen.definition.is_reportable(figure) and gain(contest, hotel, chosen, figure) > 0
  }
}

spec fn passes(hotel: Entrant, chosen: Measure, figure: Figure, rival: Entrant) -> Bool {
  (better, theirs) = (chosen.definition.better, rival.figure(chosen))
  beats(better, figure, theirs) and not beats(better, hotel.figure(chosen), theirs)
}

spec fn Chance.is_least_figure(self, contest: Contest, hotel: Entrant) -> Bool {
  rivals = contest.entrants.filter(it => it.id != hotel.id)
  definition = @measure.definition
  is_smallest = every less: Figure {
    if definition.is_reportable(less) and beats(definition.better, @target, less) {
      every rival in rivals { not passes(hotel, @measure, less, rival) }
    }
  }

  // It settles for drawing level only if no figure would pass anyone.
  passes_if_possible = every other: Figure {
    if definition.is_reportable(other) and rivals.any(it => passes(hotel, @measure, other, it)) {
      rivals.any(it => passes(hotel, @measure, @target, it))
    }
  }

  @recount is none and is_smallest and passes_if_possible
}

spec fn Chance.is_least_count(self, contest: Contest, hotel: Entrant, sent: Counts) -> Bool {
  rivals = contest.entrants.filter(it => it.id != hotel.id)
  recount = @recount else return false
  does_pass = rivals.any(it => passes(hotel, @measure, @target, it))
  recount.is_of(@measure.definition, sent) and recount.figure == @target and every top: Top {
    if figure_of(@measure.definition, sent.with_top(top)) is some(other) {
      if rivals.any(it => passes(hotel, @measure, other, it)) {
        does_pass and recount.is_no_more_than(top)
      } else if gain(contest, hotel, @measure, other) > 0 {
        does_pass or recount.is_no_more_than(top)
      } else {
        true
      }
    }
  }
}

spec fn Chance.is_true_of(self, contest: Contest, hotel: Entrant) -> Bool {
  rivals = contest.entrants.filter(it => it.id != hotel.id)
  is_least = if hotel.counts.get(@measure.id) is some(sent) {
    @is_least_count(contest, hotel, sent)
  } else {
    @is_least_figure(contest, hotel)
  }

  @own == hotel.figures.get(@measure.id)
    and @measure.definition.is_reportable(@target)
    and is_least
    and @half_points_gained == gain(contest, hotel, @measure, @target)
    and @half_points_gained > 0
    and is_permutation(
      @passed,
      rivals.filter(it => passes(hotel, @measure, @target, it)).map(it => it.name),
    )
    and is_permutation(
      @drawn_level_with,
      rivals.filter(it => it.figure(@measure) == @target).map(it => it.name),
    )
}

spec fn Chance.pays_off(self, contest: Contest, hotel: Entrant) -> Bool {
  improved = contest.with_figure(hotel.id, @measure.id, @target).standing_of(hotel.id)
  improved.half_points == contest.total_of(hotel) + @half_points_gained
    and improved.place == @new_place
}

// The half points that are lost if the rivals which are at one figure reach another.
spec fn loss(better: Direction, own: Figure, rivals: [Figure?], from: Figure, to: Figure) -> Int {
  half_points(better, own, rivals)
    - half_points(better, own, rivals.map(it => if it == from { some(to) } else { it }))
}

spec fn loss_to_one(better: Direction, own: Figure, from: Figure, to: Figure) -> Int {
  points.halves_against(better, own, from) - points.halves_against(better, own, to)
}

spec fn could_cost(definition: Definition, own: Figure, rival: Figure?) -> Bool {
  rival is some(from) and definition.fits_stated_range(own) and any to: Figure {
    definition.fits_stated_range(to) and loss_to_one(definition.better, own, from, to) > 0
  }
}

spec fn can_lose(contest: Contest, hotel: Entrant, chosen: Measure) -> Bool {
  hotel.figure(chosen) is some(own) and any rival in contest.rival_figures(chosen, hotel.id) {
    could_cost(chosen.definition, own, rival)
  }
}

spec fn Threat.is_true_of(self, contest: Contest, hotel: Entrant) -> Bool {
  (definition, figures) = (@measure.definition, contest.rival_figures(@measure, hotel.id))
  chasers =
    contest.entrants.filter(it => it.id != hotel.id).filter(it => it.figure(@measure) == @chasing)
  is_nearest = every rival in figures {
    if could_cost(definition, @own, rival) { not beats(definition.better, rival, @chasing) }
  }

  // That's what is lost if they pass by any amount, or get as far as the measure allows.
  is_stake_right = every reached: Figure {
    if definition.fits_stated_range(@own)
        and definition.fits_stated_range(reached)
        and (beats(definition.better, reached, @own)
          or reached == margins.best_stated(definition)) {
      @half_points_at_risk == loss(definition.better, @own, figures, @chasing, reached)
    }
  }

  hotel.figures.get(@measure.id) == @own
    and is_permutation(@rivals, chasers.map(it => it.name))
    and is_nearest
    and is_stake_right
    and @half_points_at_risk > 0
    and is_least_slip(@slip, contest, hotel, @measure)
}

spec fn is_least_slip(slip: Recount?, contest: Contest, hotel: Entrant, chosen: Measure) -> Bool {
  sent = hotel.counts.get(chosen.id) else return slip is none
  does_cost = if slip is some(recount) {
    recount.is_of(chosen.definition, sent) and gain(contest, hotel, chosen, recount.figure) < 0
  } else {
    true
  }

  does_cost and every top: Top {
    if figure_of(chosen.definition, sent.with_top(top)) is some(other)
        and gain(contest, hotel, chosen, other) < 0 {
      slip is some(recount) and recount.is_no_more_than(top)
    }
  }
}

// A gap as an exact fraction of the hotel's own figure.
spec data Share { gap: Int, of: Int }

spec fn share(chosen: Measure, own: Figure, other: Figure) -> Share {
  Share {
    gap: max(own.units - other.units, other.units - own.units),
    of: max(max(own.units, -own.units), chosen.definition.precision.step),
  }
}

spec fn Share.is_below(self, other: Share) -> Bool { @gap * other.of < other.gap * @of }

spec fn Chance.may_precede(self, next: Chance) -> Bool {
  if (@own is none) != (next.own is none) { return next.own is none }
  if @passed.is_empty() != next.passed.is_empty() { return next.passed.is_empty() }
  (some(own), some(next_own)) = (@own, next.own) else return true
  not share(next.measure, next_own, next.target).is_below(share(@measure, own, @target))
}

spec fn Threat.may_precede(self, next: Threat) -> Bool {
  not share(next.measure, next.own, next.chasing).is_below(share(@measure, @own, @chasing))
}

// ## Lemmas

spec fn Share.in_parts(self) -> Int {
  if @of > 0 { @gap * parts / @of } else { 0 }
}

proof fn shares_keep_their_order(a: Share, b: Share) {
  require a.gap >= 0, b.gap >= 0, 0 < a.of <= 100_000_000_000, 0 < b.of <= 100_000_000_000
  claim if a.is_below(b) { a.in_parts() < b.in_parts() }

  if a.is_below(b) {
    // The shares differ by at least 1 in a.of * b.of, and so by a whole part.
    prove a.of * b.of <= parts
    spec rounded = a.in_parts()
    prove rounded * a.of <= a.gap * parts
    scaling_keeps_order(rounded * a.of, a.gap * parts, b.of)
    prove (rounded + 1) * b.of * a.of <= b.gap * parts * a.of
  }
}

proof fn total_follows_own_figure(
  contest: Contest,
  improved: Contest,
  hotel: Entrant,
  chosen: Measure,
  figure: Figure,
) {
  require competes_in(contest, hotel), contest.measures.has(chosen)
  require improved.differs_only_on(contest, chosen.id)
  require every i, then in contest.entrants {
    improved.entrants[i].figure(chosen)
      == if then.id == hotel.id { some(figure) } else { then.figure(chosen) }
  }

  claim every now in improved.entrants {
    if now.id == hotel.id {
      improved.total_of(now) == contest.total_of(hotel) + gain(contest, hotel, chosen, figure)
    }
  }

  rivals_keep_figures(contest.entrants, improved.entrants, chosen, hotel.id)
  if contest.entrants.find_where(it => it.id == hotel.id) is some(at)
      and contest.measures.find(chosen) is some(column) {
    prove identical(contest.entrants[at], hotel)
    standings.total_follows_one_measure(contest, improved, at, column)
    prove every i, now in improved.entrants {
      if now.id == hotel.id { i == at }
    }
  }
}

proof fn rivals_keep_figures(before: [Entrant], after: [Entrant], chosen: Measure, hotel_id: Str) {
  require before.size == after.size
  require every i, then in before {
    after[i].id == then.id
      and (then.id == hotel_id or after[i].figure(chosen) == then.figure(chosen))
  }

  claim after.filter(it => it.id != hotel_id).map(it => it.figure(chosen))
    == before.filter(it => it.id != hotel_id).map(it => it.figure(chosen))

  if before.size > 0 {
    rivals_keep_figures(before[..before.size - 1], after[..after.size - 1], chosen, hotel_id)
  }
}

proof fn each_rival_costs_the_same(
  better: Direction,
  own: Figure,
  rivals: [Figure?],
  from: Figure,
  to: Figure,
) {
  claim loss(better, own, rivals, from, to)
    == rivals.count(it => it == from) * loss_to_one(better, own, from, to)

  if rivals.size > 0 {
    each_rival_costs_the_same(better, own, rivals[..rivals.size - 1], from, to)
  }
}
