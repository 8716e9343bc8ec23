// A season's table, which adds up the closed months of a calendar year.
import calls
import fields
import time { YearMonth }
import server/backend { User }
import ../share/standings { Place, Standing, place_among }
import ./access
import ./state { State }

pub data Finish { month: YearMonth, place: Place, half_points: Int }

// `finishes` has only the months that the hotel competed in.
pub data SeasonRow {
  key id: Text,
  name: Text,
  place: Place,
  half_points: Int,
  finishes: List<Finish>,
}

pub Finish is fields.Fields
pub SeasonRow is fields.Fields

pub data Season { year: Int, years: List<Int>, months: List<YearMonth>, rows: List<SeasonRow> }

// Gives the latest season unless another is asked for, or none if no month has closed.
export query of_year(user: User, db: State, asked: Int?) -> Season? {
  insider = access.insider(db, user)
  closed_months = access.closed_months(db, insider)
  var years = List<Int>()
  for month in closed_months {
    if not years.has(month.year) { years.push(month.year) }
  }

  year = try (asked else years.last())
  if not years.has(year) { fail calls.not_found("No month of {year} has been closed.") }
  months = closed_months.filter(it => it.year == year)
  tables = months.map(it => (it, access.closed_contest(db, insider, it).standings()))
  Season { year, years, months, rows: add_up(tables) }
}

// The tables are in order, so a hotel that was renamed ends up with its latest name.
fn add_up(tables: [(YearMonth, List<Standing>)]) -> List<SeasonRow> {
  var names = Map<Text, Text>(), finishes = Map<Text, List<Finish>>()
  for (month, table) in tables {
    for row in table {
      names[row.id] = row.name
      finishes.get_or_insert(row.id, [])
        .push(Finish { month, place: row.place, half_points: row.half_points })
    }
  }

  totals = finishes.map((_, own) => own.sum(it => it.half_points))
  rows = finishes.map((id, own) => {
    half_points = own.sum(it => it.half_points)
    name = names.get(id) else panic("every hotel that finished has a name")
    SeasonRow { id, name, place: place_among(half_points, totals), half_points, finishes: own }
  })

  rows.sorted_by(it => (it.place.number, it.name[..]))
}
