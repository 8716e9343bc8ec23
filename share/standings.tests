import ./suggestions { guest_rating, typed_complaints, typed_occupancy }

pub fn entrant(name: Str, full: Figure?, rating: Figure?, moans: Figure?) -> Entrant {
  var figures: Figures = Map()
  if full is some(figure) { figures["full"] = figure }
  if rating is some(figure) { figures["rating"] = figure }
  if moans is some(figure) { figures["moans"] = figure }
  Entrant { id: name, name, town: "Leeds", figures }
}

pub fn contest_of(entrants: List<Entrant>) -> Contest {
  Contest {
    measures: [
      Measure { id: "full", definition: typed_occupancy },
      Measure { id: "rating", definition: guest_rating },
      Measure { id: "moans", definition: typed_complaints },
    ],
    entrants,
  }
}

fn summary(contest: Contest) -> List<Text> {
  contest.standings().map(it => "{it.place.words()} {it.name} {show_points(it.half_points)}")
}

test "a huge lead on one measure loses to narrow leads on two" {
  contest = contest_of([entrant("Abbey", 100, 8.0, 2.1), entrant("Bridge", 5, 8.1, 2.0)])
  expect summary(contest) == ["1st Bridge 5", "2nd Abbey 4"]
}

test "hotels with the same total share a place, and the next place is skipped" {
  contest = contest_of([
    entrant("Castle", none, none, none),
    entrant("Bridge", 70, 9, 2),
    entrant("Abbey", 80, 8, 2),
  ])
  expect summary(contest) == ["joint 1st Abbey 7½", "joint 1st Bridge 7½", "3rd Castle 3"]
}

test "hotels that share a place are listed by name, and not by id" {
  hotels = [("1", "Castle"), ("2", "Abbey"), ("3", "Bridge")]
  contest = contest_of(hotels.map(((id, name)) => Entrant { ..entrant(name, 80, none, none), id }))
  expect summary(contest) == ["joint 1st Abbey 6", "joint 1st Bridge 6", "joint 1st Castle 6"]
}

// Figures from a range this small often tie.
pub type Mark = Int where 1 <= it <= 4

pub fn generated_contest(rows: [(Mark?, Mark?, Mark?)]) -> Contest {
  contest_of(
    List.filled_by(
      rows.size,
      i => entrant("{i}", figure_of(rows[i].0), figure_of(rows[i].1), figure_of(rows[i].2)),
    )
  )
}

fn figure_of(mark: Mark?) -> Figure? { Figure.of(measure.Amount.units(100 * (try mark))) }

// Scores a measure as a person would: lines the hotels up from worst to best, numbers the places,
// and averages those that have the same figure.
fn by_hand(contest: Contest, chosen: Measure, own: Figure?) -> Int {
  sign = if chosen.definition.better is :higher { 1 } else { -1 }
  line = contest.entrants
    .map(it => it.figure(chosen))
    .sorted_by(it => (it is not none, sign * (it?.units else 0)))
  var total = 0, sharing = 0
  for i, figure in line {
    if figure == own { (total, sharing) = (total + i + 1, sharing + 1) }
  }

  2 * total / sharing
}

test "the table matches one that's worked out by hand" (rows: List<(Mark?, Mark?, Mark?)>) {
  contest = generated_contest(rows)
  table = contest.standings()
  expect table.size == rows.size
  for hotel in contest.entrants {
    row = table.first_where(it => it.id == hotel.id) else panic("every hotel is in the table")
    expected = contest.measures.map(it => by_hand(contest, it, hotel.figure(it)))
    expect row.scores.map(it => it.half_points) == expected and row.half_points == expected.sum()
  }

  for i in 1..table.size { expect table[i - 1].half_points >= table[i].half_points }
}

expect [1, 2, 3, 4, 11, 12, 13, 21, 112]
    .map(number => Place { number, is_shared: false }.words())
    .join(" ")
  == "1st 2nd 3rd 4th 11th 12th 13th 21st 112th"

expect [0, 1, 2, 3].map(points_in_words) == ["0 points", "½ point", "1 point", "1½ points"]
