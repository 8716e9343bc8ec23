// A month's table, which adds up the points from every measure.
import fields
import json { Json }
import ./counts { CountsByMeasure }
import ./measure { Figure, Figures, Measure }
import ./names { alphabetical }
import ./points

pub data Entrant {
  key id: Text,
  name: Text,
  town: Text,
  figures: Figures,
  counts: CountsByMeasure = Map(),
}

// All that a month's table is worked out from. Once the month is closed, the whole league sees it.
pub data Contest { measures: List<Measure>, entrants: List<Entrant> }

pub Entrant is Json
pub Contest is Json

// The server refuses in these words, and the review screen shows them beforehand.
pub const too_few_hotels =
  "A month needs two competing hotels to close. Add a hotel, bring one back or cancel the month."

// Hotels that tie share the highest of their places, as in 1, 2, 2, 4.
pub data Place { number: Int, is_shared: Bool }

pub data Score { figure: Figure?, place: Place, half_points: Int }

// `scores` are in the order of the contest's measures.
pub data Standing {
  key id: Text,
  name: Text,
  town: Text,
  place: Place,
  half_points: Int,
  scores: List<Score>,
}

pub Place is fields.Fields
pub Score is fields.Fields
pub Standing is fields.Fields

// Returns the table, from the top down. Hotels that tie are in alphabetical order.
pub fn Contest.standings(self) -> List<Standing> {
  // Each hotel has one row, with its own figures, their points, and the sum of those.
  claim is_permutation(result.map(it => it.id), @entrants.map(it => it.id))
  claim every id: Text { earned_in(result, id) == @earned_by(id) }
  claim every row in result {
    any hotel in @entrants { @is_row_of(hotel, row) }
  }

  // The table holds just the points that its measures hand out.
  claim result.sum(it => it.half_points) == @measures.size * (@entrants.size * (@entrants.size + 1))

  // No hotel is placed or listed below one with fewer points.
  claim every a in result {
    every b in result {
      if a.half_points > b.half_points { a.place.number < b.place.number }
    }
  }

  claim every i in 1..result.size { result[i - 1].half_points >= result[i].half_points }

  // Hotels that share a place are listed alphabetically.
  claim every i in 1..result.size {
    if result[i - 1].place == result[i].place {
      alphabetical(result[i - 1].name) <= alphabetical(result[i].name)
    }
  }

  var table = @rows()
  spec rows = table
  table.sort_by(it => (it.place.number, alphabetical(it.name)))
  spec totals = @entrants.map(it => @total_of(it))
  prove rows.map(it => it.id) == @entrants.map(it => it.id)
  prove rows.map(it => it.half_points) == totals

  // A place counts the totals above it, and each row's total is among those.
  prove every row in table { totals.has(row.half_points) }
  prove every a in table {
    every b in table {
      if a.half_points > b.half_points { a.place.number < b.place.number }
    }
  } by {
    more_points_place_higher(a.half_points, b.half_points, totals)
  }

  prove every id: Text { earned_in(table, id) == @earned_by(id) }

  proof totals_add_up(self)
  table
}

// Returns the table's rows in the order of the entrants.
fn Contest.rows(self) -> List<Standing> {
  claim result.size == @entrants.size
  claim every i, hotel in @entrants { @is_row_of(hotel, result[i]) }

  columns = @measures.map(it => @scores_on(it))
  rows = List.filled_by(@entrants.size, i => columns.map(column => copy column[i]))
  totals = rows.map(scores => scores.sum(it => it.half_points))
  prove every i, hotel in @entrants { totals[i] == @total_of(hotel) } by {
    scores_add_up(self, hotel, rows[i])
  }

  List.filled_by(@entrants.size, i => {
    Entrant { id, name, town, .. } = @entrants[i]
    Standing {
      id,
      name,
      town,
      place: place_among(totals[i], totals),
      half_points: totals[i],
      scores: rows[i],
    }
  })
}

pub spec fn Contest.earned_on(self, chosen: Measure, hotel: Entrant) -> Int {
  points.place_worth(
    chosen.definition.better,
    hotel.figure(chosen),
    @entrants.map(it => it.figure(chosen)),
  )
}

pub spec fn Contest.total_of(self, hotel: Entrant) -> Int {
  @measures.sum(it => @earned_on(it, hotel))
}

// A hotel that didn't compete earns nothing.
pub spec fn Contest.earned_by(self, hotel_id: Str) -> Int {
  @entrants.sum(it => if it.id == hotel_id { @total_of(it) } else { 0 })
}

pub spec fn earned_in(table: [Standing], hotel_id: Str) -> Int {
  table.sum(it => if it.id == hotel_id { it.half_points } else { 0 })
}

pub spec fn is_place(place: Place, own: Int, all: [Int]) -> Bool {
  place.number == 1 + all.count(it => it > own)
    and place.is_shared == (all.count(it => it == own) > 1)
}

pub spec fn Contest.is_score_of(self, chosen: Measure, hotel: Entrant, score: Score) -> Bool {
  score.figure == hotel.figures.get(chosen.id)
    and score.half_points == @earned_on(chosen, hotel)
    and is_place(score.place, score.half_points, @entrants.map(it => @earned_on(chosen, it)))
}

pub spec fn Contest.is_row_of(self, hotel: Entrant, row: Standing) -> Bool {
  row.id == hotel.id
    and row.name == hotel.name
    and row.town == hotel.town
    and row.half_points == @total_of(hotel)
    and is_place(row.place, row.half_points, @entrants.map(it => @total_of(it)))
    and @are_scores_of(hotel, row.scores)
}

pub spec fn Contest.are_scores_of(self, hotel: Entrant, scores: [Score]) -> Bool {
  scores.size == @measures.size
    and every i, chosen in @measures { @is_score_of(chosen, hotel, scores[i]) }
}

// Whether no two measures share an id, and no two hotels do.
pub fn Contest.has_distinct_ids(self) -> Bool {
  (every i in 0..@measures.size {
    every j in 0..i { @measures[i].id != @measures[j].id }
  })
    and every i in 0..@entrants.size {
      every j in 0..i { @entrants[i].id != @entrants[j].id }
    }
}

pub spec fn Contest.differs_only_on(self, other: Contest, measure_id: Str) -> Bool {
  identical(@measures, other.measures)
    and @entrants.size == other.entrants.size
    and every i, hotel in @entrants {
      hotel.id == other.entrants[i].id and every id: Text {
        id == measure_id or hotel.figures.get(id) == other.entrants[i].figures.get(id)
      }
    }
}

pub spec fn Contest.rival_figures(self, chosen: Measure, hotel_id: Str) -> [Figure?] {
  @entrants.filter(it => it.id != hotel_id).map(it => it.figure(chosen))
}

pub fn Contest.entrant(self, hotel_id: Str) -> Entrant? {
  @entrants.first_where(it => it.id == hotel_id)
}

pub fn Contest.standing_of(self, hotel_id: Str) -> Standing {
  claim any hotel in @entrants { hotel.id == hotel_id and @is_row_of(hotel, result) }

  @standings().first_where(it => it.id == hotel_id) else panic("that hotel isn't in this month")
}

// Returns the contest as it would have been with one figure different.
pub fn Contest.with_figure(take self, hotel_id: Str, measure_id: Str, figure: Figure) -> Contest {
  claim result.differs_only_on(old self, measure_id)
  claim every i, hotel in (old self).entrants {
    result.entrants[i].figures.get(measure_id)
      == if hotel.id == hotel_id { some(figure) } else { hotel.figures.get(measure_id) }
  }

  for edit hotel in @entrants {
    if hotel.id == hotel_id { hotel.figures[measure_id] = figure }
  }

  self
}

fn Contest.scores_on(self, chosen: Measure) -> List<Score> {
  claim result.size == @entrants.size
  claim every i, hotel in @entrants { @is_score_of(chosen, hotel, result[i]) }

  figures = @entrants.map(it => it.figure(chosen))
  awarded = points.award(chosen.definition.better, figures)
  List.filled_by(figures.size, i => Score {
    figure: figures[i],
    place: place_among(awarded[i], awarded),
    half_points: awarded[i],
  })
}

pub fn Entrant.figure(self, chosen: Measure) -> Figure? { @figures.get(chosen.id) }

// `all` has every hotel's points, including `own`.
pub fn place_among(own: Int, all: [Int]) -> Place {
  Place { number: 1 + all.count(it => it > own), is_shared: all.count(it => it == own) > 1 }
}

// Writes a place as in "3rd", or "joint 3rd".
pub fn Place.words(self) -> Text {
  suffix = match (@number % 100, @number % 10) {
    (11..=13, _) => "th"
    (_, 1) => "st"
    (_, 2) => "nd"
    (_, 3) => "rd"
    else => "th"
  }

  "{if @is_shared { "joint " } else { "" }}{@number}{suffix}"
}

// Writes half points as in "7", "7½" or "½".
pub fn show_points(halves: Int) -> Text {
  if halves == 1 { "½" } else if halves % 2 == 1 { "{halves / 2}½" } else { "{halves / 2}" }
}

// The same, as in "½ point" or "2 points".
pub fn points_in_words(halves: Int) -> Text {
  "{show_points(halves)} {if halves is 1 | 2 { "point" } else { "points" }}"
}

// ## Lemmas

pub proof fn more_points_place_higher(high: Int, low: Int, all: [Int]) {
  claim if high > low {
    all.count(it => it > low) >= all.count(it => it > high) + all.count(it => it == high)
  }

  claim if high > low and all.has(high) { all.count(it => it > low) > all.count(it => it > high) }

  if all.size > 0 { more_points_place_higher(high, low, all[..all.size - 1]) }
}

proof fn scores_add_up(contest: Contest, hotel: Entrant, scores: [Score]) {
  require contest.are_scores_of(hotel, scores)
  claim scores.sum(it => it.half_points) == contest.total_of(hotel)
}

proof fn measure_adds_up(contest: Contest, chosen: Measure) {
  spec hotels = contest.entrants
  claim hotels.sum(it => contest.earned_on(chosen, it)) == hotels.size * (hotels.size + 1)

  points.places_total_is_fixed(chosen.definition.better, hotels.map(it => it.figure(chosen)))
}

proof fn totals_add_up(contest: Contest) {
  spec hotels = contest.entrants
  claim hotels.sum(it => contest.total_of(it))
    == contest.measures.size * (hotels.size * (hotels.size + 1))

  prove every chosen in contest.measures {
    hotels.sum(it => contest.earned_on(chosen, it)) == hotels.size * (hotels.size + 1)
  } by {
    measure_adds_up(contest, chosen)
  }

  sum_by_rows_or_columns(
    hotels,
    contest.measures,
    (hotel, chosen) => contest.earned_on(chosen, hotel),
    hotel => contest.total_of(hotel),
    chosen => hotels.sum(it => contest.earned_on(chosen, it)),
  )
}

// What a hotel earns from its place is what it earns against its rivals.
proof fn earns_against_rivals(contest: Contest, chosen: Measure, at: Size) {
  require contest.has_distinct_ids(), at < contest.entrants.size

  spec hotel = contest.entrants[at]
  spec better = chosen.definition.better
  spec own = hotel.figure(chosen)
  spec rivals = contest.rival_figures(chosen, hotel.id)
  claim contest.earned_on(chosen, hotel) == points.half_points(better, own, rivals)

  spec hotels = contest.entrants
  points.counts_wins_and_ties(better, own, rivals)
  count_differs_at(
    hotels,
    at,
    it => it.figure(chosen) == own,
    it => it.id != hotel.id and it.figure(chosen) == own,
  )
  count_differs_at(
    hotels,
    at,
    it => points.beats(better, own, it.figure(chosen)),
    it => it.id != hotel.id and points.beats(better, own, it.figure(chosen)),
  )
}

// If figures change on one measure, a hotel's total moves by just what it gains or loses there.
pub proof fn total_follows_one_measure(before: Contest, after: Contest, at: Size, column: Size) {
  require before.has_distinct_ids(), at < before.entrants.size, column < before.measures.size
  require after.differs_only_on(before, before.measures[column].id)

  spec chosen = before.measures[column]
  spec then = before.entrants[at]
  spec now = after.entrants[at]
  spec better = chosen.definition.better
  claim after.total_of(now) - before.total_of(then)
    == points.half_points(better, now.figure(chosen), after.rival_figures(chosen, now.id))
      - points.half_points(better, then.figure(chosen), before.rival_figures(chosen, then.id))

  earns_against_rivals(before, chosen, at)
  earns_against_rivals(after, chosen, at)
  prove every i, other in before.measures {
    if i != column { after.earned_on(other, now) == before.earned_on(other, then) }
  } by {
    prove other.id != chosen.id
    prove after.entrants.map(it => it.figure(other)) == before.entrants.map(it => it.figure(other))
  }

  sum_differs_at(
    before.measures,
    column,
    it => after.earned_on(it, now),
    it => before.earned_on(it, then),
  )
}
