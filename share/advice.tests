import ./measure { Multiplier, Precision, Ratio }
import ./standings { Mark, contest_of, entrant, generated_contest }

fn chances_of_first(entrants: List<Entrant>) -> List<Text> {
  chances(contest_of(entrants), entrants[0]).map(it => "{it.measure.id} {it.target}")
}

test "the nearest chance is the smallest share of a hotel's own figure, not the smallest number" {
  expect chances_of_first([entrant("Abbey", 80, 8, 2), entrant("Bridge", 80.7, 8.1, 2)])
    == ["full 80.80", "rating 8.20", "moans 1.90"]
}

test "passing comes before drawing level, and a missing figure comes last" {
  expect chances_of_first([entrant("Abbey", none, 9.9, 9), entrant("Bridge", 50, 10, 2)])
    == ["moans 1.90", "rating 10.00", "full 50.10"]
}

test "a figure of zero has a chance too" {
  expect chances_of_first([entrant("Abbey", 0, 8, 0), entrant("Bridge", 0, 9, 0)])
    == ["rating 9.10", "full 0.10"]
}

test "passing two rivals that tie gains both their points" {
  contest = contest_of([
    entrant("Abbey", 70, 9, 1), entrant("Castle", 71, 8, 2), entrant("Bridge", 71, 8, 2),
  ])
  [chance] = chances(contest, contest.entrants[0]) else panic("Abbey leads on the other measures")
  expect chance.passed == ["Bridge", "Castle"] and chance.half_points_gained == 4
}

test "a rival that's level is the nearest threat" {
  contest = contest_of([
    entrant("Abbey", 80, 8, 2), entrant("Bridge", 70, 7.9, 2), entrant("Castle", 70, none, 1),
  ])
  expect threats(contest, contest.entrants[0])
      .map(it => "{it.measure.id} {it.rivals.join("+")} {it.half_points_at_risk}")
    == ["moans Bridge 1", "rating Bridge 2", "full Bridge+Castle 4"]
}

test "the nearest threat is the smallest share of a hotel's own figure, not the smallest number" {
  // Bridge is behind by 10% of Abbey's occupancy, 11.25% of its rating and 12% of its complaints.
  contest = contest_of([entrant("Abbey", 80, 8, 2.5), entrant("Bridge", 72, 7.1, 2.8)])
  expect threats(contest, contest.entrants[0]).map(it => it.measure.id)
    == ["full", "rating", "moans"]
}

test "the table moves by just what the advice says" (rows: [(Mark?, Mark?, Mark?); 5]) {
  contest = generated_contest(rows)
  hotel = contest.entrants[0]
  earned = contest.standing_of(hotel.id).half_points
  for chance in chances(contest, hotel) {
    improved = contest.with_figure(hotel.id, chance.measure.id, chance.target)
    expect improved.standing_of(hotel.id).half_points == earned + chance.half_points_gained
  }

  for threat in threats(contest, hotel) {
    ahead =
      margins.just_better(threat.measure.definition, threat.own) else panic("no mark is at a limit")
    var passed = copy contest
    for rival in threat.rivals { passed = passed.with_figure(rival, threat.measure.id, ahead) }
    expect passed.standing_of(hotel.id).half_points == earned - threat.half_points_at_risk
  }
}

test "a hotel at a measure's limit can only be caught, which costs half a point" {
  contest = contest_of([entrant("Abbey", none, none, 0), entrant("Bridge", 70, 8, 0.1)])
  expect threats(contest, contest.entrants[0]).map(it => it.half_points_at_risk) == [1]
}

// A hundredth is less than a millionth of these figures.
fn takings(entrants: List<Entrant>) -> Contest {
  definition = Definition { name: "Takings", precision: :hundredths, highest: 1_000_000 }
  Contest { measures: ["full", "rating"].map(id => Measure { id, definition }), entrants }
}

test "a rival that's level is a nearer threat than one that's a penny behind a large figure" {
  contest =
    takings([entrant("Abbey", 50_000, 50_000, none), entrant("Bridge", 49_999.99, 50_000, none)])
  expect threats(contest, contest.entrants[0]).map(it => it.measure.id) == ["rating", "full"]
}

test "two pence is a nearer chance than four, however large the figure" {
  contest =
    takings([entrant("Abbey", 50_000, 50_000, none), entrant("Bridge", 50_000.03, 50_000.01, none)])
  expect chances(contest, contest.entrants[0]).map(it => it.measure.id) == ["rating", "full"]
}

// ## A model that tries every figure

// Each drawn measure has just five figures, so hotels often tie, and often stand at its limits.
type Rung = Int where 0 <= it <= 4
type Span = from_zero | around_zero | ordinary | up_to_a_billion
data Ladder { better: Direction, precision: Precision, span: Span, rungs: [Rung?; 4] }

fn Ladder.figure(self, rung: Int) -> Figure {
  lowest = match @span {
    :from_zero => 0
    :around_zero => -2
    :ordinary => 7
    :up_to_a_billion => 100_000_000_000 / @precision.step - 4
  }

  Figure.of(Amount.units((lowest + rung) * @precision.step)) else panic("that's over a billion")
}

fn contest_on(ladders: [Ladder]) -> Contest {
  var contest = Contest {
    measures: [],
    entrants: ["Dale", "Bridge", "Abbey", "Castle"].map(name => Entrant {
      id: name.lower_ascii(),
      name,
      town: "Leeds",
      figures: Map(),
    }),
  }

  for at, ladder in ladders {
    Ladder { better, precision, .. } = ladder
    (lowest, highest) = (ladder.figure(0), ladder.figure(4))
    definition = Definition { name: "Drawn", better, precision, lowest, highest }
    contest.measures.push(Measure { id: "{at}", definition })
    for i, rung in ladder.rungs {
      contest.entrants[i].figures["{at}"] = ladder.figure(rung else continue)
    }
  }

  contest
}

// How good a rung is, from 0 for the worst to 4 for the best. It also turns a merit into its rung.
fn Ladder.merit(self, rung: Int?) -> Int {
  reported = rung else return -1
  if @better is :higher { reported } else { 4 - reported }
}

fn Ladder.rivals(self, contest: Contest, own: Int, has_merit: fn(Int) -> Bool) -> List<Text> {
  [0, 1, 2, 3]
    .filter(i => i != own and has_merit(@merit(@rungs[i])))
    .map(i => contest.entrants[i].name)
    .sorted()
}

fn chance_by_trial(contest: Contest, own: Int, chosen: Measure, ladder: Ladder) -> Chance? {
  (hotel, start) = (contest.entrants[own], ladder.merit(ladder.rungs[own]))
  for merit in start + 1..=4 {
    passed = ladder.rivals(contest, own, it => start <= it < merit)
    drawn_level_with = ladder.rivals(contest, own, it => it == merit)
    if passed.is_empty() and (merit < 4 or drawn_level_with.is_empty()) { continue }
    target = ladder.figure(ladder.merit(merit))
    improved = contest.with_figure(hotel.id, chosen.id, target).standing_of(hotel.id)
    return Chance {
      measure: chosen,
      own: hotel.figures.get(chosen.id),
      target,
      passed,
      drawn_level_with,
      half_points_gained: improved.half_points - contest.standing_of(hotel.id).half_points,
      new_place: improved.place,
    }
  }

  none
}

// Gives the best figure to each group of rivals in turn, from the nearest, until that costs points.
fn threat_by_trial(contest: Contest, own: Int, chosen: Measure, ladder: Ladder) -> Threat? {
  (hotel, rung) = (contest.entrants[own], try ladder.rungs[own])
  for merit in reverse 0..=ladder.merit(rung) {
    rivals = ladder.rivals(contest, own, it => it == merit)
    var caught = copy contest
    for name in rivals {
      caught = caught.with_figure(name.lower_ascii(), chosen.id, ladder.figure(ladder.merit(4)))
    }

    lost = contest.standing_of(hotel.id).half_points - caught.standing_of(hotel.id).half_points
    if lost == 0 { continue }
    chasing = ladder.figure(ladder.merit(merit))
    return Threat {
      measure: chosen,
      own: ladder.figure(rung),
      chasing,
      rivals,
      half_points_at_risk: lost,
    }
  }

  none
}

// Compares two gaps as shares of their own figures, without dividing. It's negative if the first is
// nearer.
fn compare_shares(first: (Measure, Figure, Figure), second: (Measure, Figure, Figure)) -> i128 {
  [(a, b), (c, d)] = [first, second].map(((chosen, own, other)) => {
    (
      i128((own.units - other.units).abs()),
      i128(if own == 0 { chosen.definition.precision.step } else { own.units.abs() }),
    )
  }) else panic("there are two")

  a * d - c * b
}

test "the chances are those found by trying every figure, nearest first" (ladders: [Ladder; 3]) {
  contest = contest_on(ladders)
  for own, hotel in contest.entrants {
    found = chances(contest, hotel)
    expect found.sorted_by(it => it.measure.id[..])
      == [0, 1, 2].filter_map(i => chance_by_trial(contest, own, contest.measures[i], ladders[i]))
    for i in 1..found.size {
      (a, b) = (found[i - 1], found[i])
      kind = (a.own is none, a.passed.is_empty())
      next_kind = (b.own is none, b.passed.is_empty())
      expect kind <= next_kind
      if kind == next_kind and a.own is some(a_own) and b.own is some(b_own) {
        order = compare_shares((a.measure, a_own, a.target), (b.measure, b_own, b.target))
        expect order < 0 or (order == 0 and a.half_points_gained >= b.half_points_gained)
      }
    }
  }
}

test "the threats are those found by trying every rival, nearest first" (ladders: [Ladder; 3]) {
  contest = contest_on(ladders)
  for own, hotel in contest.entrants {
    found = threats(contest, hotel)
    expect found.sorted_by(it => it.measure.id[..])
      == [0, 1, 2].filter_map(i => threat_by_trial(contest, own, contest.measures[i], ladders[i]))
    for i in 1..found.size {
      (a, b) = (found[i - 1], found[i])
      order = compare_shares((a.measure, a.own, a.chasing), (b.measure, b.own, b.chasing))
      expect order < 0 or (order == 0 and a.half_points_at_risk >= b.half_points_at_risk)
    }
  }
}

// ## A model that tries every count

// With bottoms of up to 12, one count may skip many figures. With those near 400, it takes several
// to move a whole percentage. The narrow ranges end between the figures that counts can give.
type Few = Int where 0 <= it <= 12
type Reach = all | up_to_half | middle
data Drawn { top: Few, bottom: Few, is_large: Bool }

data Tally {
  better: Direction,
  precision: Precision,
  multiplier: Multiplier,
  reach: Reach,
  hotels: [Drawn?; 4],
}

fn Tally.definition(self) -> Definition {
  (whole, step) = (100 * @multiplier.factor, @precision.step)
  (low, high) = match @reach {
    :all => (-whole, whole)
    :up_to_half => (0, whole / 2 / step * step + step)
    :middle => (whole / 50 / step * step, whole / 40 / step * step + step)
  }

  [lowest, highest] =
    [low, high].filter_map(it => Figure.of(Amount.units(it))) else panic("both are small")
  ratio = Ratio { top: "top", bottom: "bottom", multiplier: @multiplier }
  Definition { name: "Drawn", better: @better, precision: @precision, lowest, highest, ratio }
}

// A hotel whose counts couldn't be sent has a missing figure.
fn Tally.contest(self) -> Contest {
  definition = @definition()
  var contest = Contest { measures: [Measure { id: "m", definition }], entrants: [] }
  for i, drawn in @hotels {
    contest.entrants.push(Entrant { id: "{i}", name: "{i}", town: "Leeds", figures: Map() })
    Drawn { top, bottom, is_large } = drawn else continue
    sent = Counts { top, bottom: if is_large { 394 + bottom } else { max(bottom, 1) } }
    contest.entrants[i].figures["m"] = figure_of(definition, sent) else continue
    contest.entrants[i].counts["m"] = sent
  }

  contest
}

// Every other count that could be sent, from the smallest change to the largest.
fn every_recount(definition: Definition, sent: Counts) -> List<Recount> {
  var found = List<Recount>()
  for to in 0..=410 {
    figure = figure_of(definition, Counts { top: to, bottom: sent.bottom }) else continue
    found.push(Recount { from: sent.top, to, figure })
  }

  found.sorted_by(it => (it.to - it.from).abs())
}

fn count_chance_by_trial(contest: Contest, hotel: Entrant, sent: Counts) -> Chance? {
  (chosen, before) = (contest.measures[0], contest.standings())
  earned = contest.standing_of(hotel.id).half_points
  unbeaten = before.filter(it => it.id != hotel.id and it.half_points >= earned).map(it => it.id)
  var level: Chance? = none
  for recount in every_recount(chosen.definition, sent) {
    after = contest.with_figure(hotel.id, "m", recount.figure)
    own = after.standing_of(hotel.id)
    if own.half_points <= earned { continue }
    chance = Chance {
      measure: chosen,
      own: hotel.figure(chosen),
      target: recount.figure,
      recount,
      passed: unbeaten.filter(id => after.standing_of(id).half_points < own.half_points).sorted(),
      drawn_level_with: unbeaten
        .filter(id => after.standing_of(id).half_points == own.half_points)
        .sorted(),
      half_points_gained: own.half_points - earned,
      new_place: own.place,
    }

    if not chance.passed.is_empty() { return chance }
    if level is none { level = chance }
  }

  level
}

test "the advised count is the one found by trying every count" (tally: Tally) {
  set_time_limit(2m)
  contest = tally.contest()
  for hotel in contest.entrants {
    expected = if hotel.counts.get("m") is some(sent) {
      count_chance_by_trial(contest, hotel, sent)
    } else {
      // It's advised as on a typed measure whose range has nothing below zero.
      var typed = as_typed(contest)
      edit definition = typed.measures[0].definition
      if definition.lowest < 0 { definition = Definition { ..definition, lowest: 0 } }
      chances(typed, hotel).first().map(it => Chance { ..it, measure: contest.measures[0] })
    }

    expect chances(contest, hotel).first() == expected
  }
}

test "counts only add to a threat the slip that's found by trying every count" (tally: Tally) {
  set_time_limit(2m)
  (contest, typed) = (tally.contest(), as_typed(tally.contest()))
  chosen = contest.measures[0]
  for i, hotel in contest.entrants {
    earned = contest.standing_of(hotel.id).half_points
    slip = hotel.counts.get("m")
      .map(sent => every_recount(chosen.definition, sent))
      ?.first_where(
        it => contest.with_figure(hotel.id, "m", it.figure).standing_of(hotel.id).half_points
          < earned
      )
    expect threats(contest, hotel)
      == threats(typed, typed.entrants[i]).map(it => Threat { ..it, measure: chosen, slip })
  }
}

fn as_typed(take contest: Contest) -> Contest {
  for edit chosen in contest.measures { chosen.definition.ratio = none }
  for edit hotel in contest.entrants { hotel.counts.clear() }
  contest
}
