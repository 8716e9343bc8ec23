import ./standings { Mark, contest_of, entrant, generated_contest }

fn chances_of_first(entrants: List<Entrant>) -> List<Text> {
  chances(contest_of(entrants), entrants[0]).map(it => "{it.measure.id} {it.target}")
}

test "the nearest chance is the smallest share of a hotel's own figure, not the smallest number" {
  expect chances_of_first([entrant("Abbey", 80, 8, 2), entrant("Bridge", 80.7, 8.1, 2)])
    == ["full 80.80", "rating 8.20", "moans 1.90"]
}

test "passing comes before drawing level, and a missing figure comes last" {
  expect chances_of_first([entrant("Abbey", none, 9.9, 9), entrant("Bridge", 50, 10, 2)])
    == ["moans 1.90", "rating 10.00", "full 50.10"]
}

test "a figure of zero has a chance too" {
  expect chances_of_first([entrant("Abbey", 0, 8, 0), entrant("Bridge", 0, 9, 0)])
    == ["rating 9.10", "full 0.10"]
}

test "passing two rivals that tie gains both their points" {
  contest = contest_of([
    entrant("Abbey", 70, 9, 1), entrant("Castle", 71, 8, 2), entrant("Bridge", 71, 8, 2),
  ])
  [chance] = chances(contest, contest.entrants[0]) else panic("Abbey leads on the other measures")
  expect chance.passed == ["Bridge", "Castle"] and chance.half_points_gained == 4
}

test "a rival that's level is the nearest threat" {
  contest = contest_of([
    entrant("Abbey", 80, 8, 2), entrant("Bridge", 70, 7.9, 2), entrant("Castle", 70, none, 1),
  ])
  expect threats(contest, contest.entrants[0])
      .map(it => "{it.measure.id} {it.rivals.join("+")} {it.half_points_at_risk}")
    == ["moans Bridge 1", "rating Bridge 2", "full Bridge+Castle 4"]
}

test "the nearest threat is the smallest share of a hotel's own figure, not the smallest number" {
  // Bridge is behind by 10% of Abbey's occupancy, 11.25% of its rating and 12% of its complaints.
  contest = contest_of([entrant("Abbey", 80, 8, 2.5), entrant("Bridge", 72, 7.1, 2.8)])
  expect threats(contest, contest.entrants[0]).map(it => it.measure.id)
    == ["full", "rating", "moans"]
}

test "the table moves by just what the advice says" (rows: [(Mark?, Mark?, Mark?); 5]) {
  contest = generated_contest(rows)
  hotel = contest.entrants[0]
  earned = contest.standing_of(hotel.id).half_points
  for chance in chances(contest, hotel) {
    improved = contest.with_figure(hotel.id, chance.measure.id, chance.target)
    expect improved.standing_of(hotel.id).half_points == earned + chance.half_points_gained
  }

  for threat in threats(contest, hotel) {
    ahead =
      margins.just_better(threat.measure.definition, threat.own) else panic("no mark is at a limit")
    var passed = copy contest
    for rival in threat.rivals { passed = passed.with_figure(rival, threat.measure.id, ahead) }
    expect passed.standing_of(hotel.id).half_points == earned - threat.half_points_at_risk
  }
}

test "a hotel at a measure's limit can only be caught, which costs half a point" {
  contest = contest_of([entrant("Abbey", none, none, 0), entrant("Bridge", 70, 8, 0.1)])
  expect threats(contest, contest.entrants[0]).map(it => it.half_points_at_risk) == [1]
}
