// A month's table, which adds up the points from every measure.
import fields
import json { Json }
import ./measure { Figure, Figures, Measure }
import ./points

pub data Entrant { key id: Text, name: Text, town: Text, figures: Figures }

// All that a month's table is worked out from. Once the month is closed, the whole league sees it.
pub data Contest { measures: List<Measure>, entrants: List<Entrant> }

pub Entrant is Json
pub Contest is Json

// Hotels that tie share the highest of their places, as in 1, 2, 2, 4.
pub data Place { number: Int, is_shared: Bool }

pub data Score { figure: Figure?, place: Place, half_points: Int }

// `scores` are in the order of the contest's measures.
pub data Standing {
  key id: Text,
  name: Text,
  town: Text,
  place: Place,
  half_points: Int,
  scores: List<Score>,
}

pub Place is fields.Fields
pub Score is fields.Fields
pub Standing is fields.Fields

// Returns the table, from the top down. Hotels that tie are in the order of their names.
pub fn Contest.standings(self) -> List<Standing> {
  columns = @measures.map(it => @scores_on(it))
  rows = List.filled_by(@entrants.size, i => columns.map(column => copy column[i]))
  totals = rows.map(scores => scores.sum(it => it.half_points))
  var table = List<Standing>()
  for i, entrant in @entrants {
    Entrant { id, name, town, .. } = entrant
    table.push(Standing {
      id,
      name,
      town,
      place: place_among(totals[i], totals),
      half_points: totals[i],
      scores: rows[i],
    })
  }

  table.sorted_by(it => (it.place.number, it.name[..]))
}

pub fn Contest.entrant(self, hotel_id: Str) -> Entrant? {
  @entrants.first_where(it => it.id == hotel_id)
}

pub fn Contest.standing_of(self, hotel_id: Str) -> Standing {
  @standings().first_where(it => it.id == hotel_id) else panic("that hotel isn't in this month")
}

// A hotel's figures as this month's table writes them, by the id of their measure.
pub fn Contest.shown_figures(self, hotel_id: Str) -> Map<Text, Text> {
  var shown = Map<Text, Text>()
  hotel = @entrant(hotel_id) else return shown
  for chosen in @measures {
    shown[chosen.id] = chosen.definition.show(hotel.figure(chosen) else continue)
  }

  shown
}

// Returns the contest as it would have been with one figure different.
pub fn Contest.with_figure(take self, hotel_id: Str, measure_id: Str, figure: Figure) -> Contest {
  for edit hotel in @entrants {
    if hotel.id == hotel_id { hotel.figures[measure_id] = figure }
  }

  self
}

fn Contest.scores_on(self, chosen: Measure) -> List<Score> {
  figures = @entrants.map(it => it.figure(chosen))
  awarded = points.award(chosen.definition.better, figures)
  List.filled_by(figures.size, i => Score {
    figure: figures[i],
    place: place_among(awarded[i], awarded),
    half_points: awarded[i],
  })
}

pub fn Entrant.figure(self, chosen: Measure) -> Figure? { @figures.get(chosen.id) }

// `all` has every hotel's points, including `own`.
pub fn place_among(own: Int, all: [Int]) -> Place {
  Place { number: 1 + all.count(it => it > own), is_shared: all.count(it => it == own) > 1 }
}

// Writes a place as in "3rd", or "joint 3rd".
pub fn Place.words(self) -> Text {
  suffix = match (@number % 100, @number % 10) {
    (11..=13, _) => "th"
    (_, 1) => "st"
    (_, 2) => "nd"
    (_, 3) => "rd"
    else => "th"
  }

  "{if @is_shared { "joint " } else { "" }}{@number}{suffix}"
}

// Writes half points as in "7", "7½" or "½".
pub fn show_points(halves: Int) -> Text {
  if halves == 1 { "½" } else if halves % 2 == 1 { "{halves / 2}½" } else { "{halves / 2}" }
}

// The same, as in "½ point" or "2 points".
pub fn points_in_words(halves: Int) -> Text {
  "{show_points(halves)} {if halves is 1 | 2 { "point" } else { "points" }}"
}
