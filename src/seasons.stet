// A season's table, which adds up the closed months of a calendar year.
import calls
import fields
import time { YearMonth }
import server/backend { User }
import ../share/names { alphabetical }
import ../share/standings { Place, Standing, earned_in, place_among }
import ./access
import ./state { State }

pub data Finish { month: YearMonth, place: Place, half_points: Int }

// `finishes` has only the months that the hotel competed in.
pub data SeasonRow {
  key id: Text,
  name: Text,
  place: Place,
  half_points: Int,
  finishes: List<Finish>,
}

pub Finish is fields.Fields
pub SeasonRow is fields.Fields

pub data Season { year: Int, years: List<Int>, months: List<YearMonth>, rows: List<SeasonRow> }

// Gives the latest season unless another is asked for, or none if no month has closed.
export query of_year(user: User, db: State, asked: Int?) -> Season? {
  // A season has every closed month of its year, and no other.
  claim if succeeds and result is some(season) {
    (asked is none or asked == season.year)
      and season.months
        == db.closed.all().keys().map(day => day.year_month()).filter(it => it.year == season.year)
  }

  // A hotel's points are what it earned in those months' tables.
  claim if succeeds and result is some(season) {
    is_ranked(season.rows) and every row in season.rows {
      row.half_points == season.months.sum(it => earned(db, it, row.id))
    }
  }

  // It lists just the hotels that competed in any of them.
  claim if succeeds and result is some(season) {
    every id: Text {
      season.rows.any(it => it.id == id) == season.months.any(it => competed(db, it, id))
    }
  }

  insider = access.insider(db, user)
  closed_months = access.closed_months(db, insider)
  var years = List<Int>()
  for month in closed_months {
    if not years.has(month.year) { years.push(month.year) }
  }

  year = try (asked else years.last())
  if not years.has(year) { fail calls.not_found("No month of {year} has been closed.") }
  months = closed_months.filter(it => it.year == year)
  tables = months.map(it => (it, table_of(db, insider, it)))
  rows = add_up(tables)
  prove every row in rows { row.half_points == months.sum(it => earned(db, it, row.id)) }

  Season { year, years, months, rows }
}

spec fn earned(db: State, month: YearMonth, hotel_id: Str) -> Int {
  closed = db.closed.row(month.first_day()) else return 0
  closed.contest.earned_by(hotel_id)
}

spec fn competed(db: State, month: YearMonth, hotel_id: Str) -> Bool {
  db.closed.row(month.first_day()) is some(closed)
    and closed.contest.entrants.any(it => it.id == hotel_id)
}

fn table_of(db: State, insider: access.Insider, month: YearMonth) -> List<Standing> {
  claim if succeeds {
    every id: Text { earned_in(result, id) == earned(db, month, id) }
  }

  claim if succeeds {
    every id: Text { result.any(it => it.id == id) == competed(db, month, id) }
  }

  access.closed_contest(db, insider, month).standings()
}

spec fn total_in(finishes: Map<Text, List<Finish>>, hotel_id: Str) -> Int {
  own = finishes.get(hotel_id) else return 0
  own.sum(it => it.half_points)
}

// The tables are in order, so a hotel that was renamed ends up with its latest name.
fn add_up(tables: [(YearMonth, List<Standing>)]) -> List<SeasonRow> {
  claim every row in result { row.half_points == tables.sum(it => earned_in(it.1, row.id)) }
  claim every id: Text {
    result.any(it => it.id == id) == tables.any(month => month.1.any(it => it.id == id))
  }

  claim is_ranked(result)

  var names = Map<Text, Text>(), finishes = Map<Text, List<Finish>>()
  for done, (month, table) in tables {
    invariant every id: Text {
      total_in(finishes, id) == tables[..done].sum(it => earned_in(it.1, id))
    }

    invariant every id: Text {
      finishes.has(id) == tables[..done].any(earlier => earlier.1.any(it => it.id == id))
    }

    for row in table { names[row.id] = row.name }
    add_month(edit finishes, month, table)
  }

  rank(finishes, names)
}

fn add_month(edit finishes: Map<Text, List<Finish>>, month: YearMonth, table: [Standing]) {
  claim every id: Text {
    total_in(finishes, id) == total_in(old finishes, id) + earned_in(table, id)
  }

  claim every id: Text {
    finishes.has(id) == ((old finishes).has(id) or table.any(it => it.id == id))
  }

  for done, row in table {
    invariant every id: Text {
      total_in(finishes, id) == total_in(old finishes, id) + earned_in(table[..done], id)
    }

    invariant every id: Text {
      finishes.has(id) == ((old finishes).has(id) or table[..done].any(it => it.id == id))
    }

    finishes.get_or_insert(row.id, [])
      .push(Finish { month, place: row.place, half_points: row.half_points })
  }
}

// Each hotel is listed once, in the order of their points, and those that tie share a place and are
// in alphabetical order.
spec fn is_ranked(rows: [SeasonRow]) -> Bool {
  every i, row in rows {
    standings.is_place(row.place, row.half_points, rows.map(it => it.half_points))
      and every j in 0..i {
        rows[j].id != row.id
          and rows[j].half_points >= row.half_points
          and (rows[j].place != row.place or alphabetical(rows[j].name) <= alphabetical(row.name))
      }
  }
}

fn rank(finishes: Map<Text, List<Finish>>, names: Map<Text, Text>) -> List<SeasonRow> {
  claim every row in result { row.half_points == total_in(finishes, row.id) }
  claim every id: Text { result.any(it => it.id == id) == finishes.has(id) }
  claim is_ranked(result)

  totals = finishes.map((_, own) => own.sum(it => it.half_points))
  var rows = finishes.map((id, own) => {
    half_points = own.sum(it => it.half_points)
    name = names.get(id) else panic("every hotel that finished has a name")
    SeasonRow { id, name, place: place_among(half_points, totals), half_points, finishes: own }
  })

  spec unsorted = rows
  prove unsorted.map(it => it.half_points) == totals
  prove unsorted.map(it => it.id) == finishes.keys()
  prove every row in unsorted { standings.is_place(row.place, row.half_points, totals) }
  prove every i in 0..unsorted.size {
    every j in 0..i { unsorted[i].id != unsorted[j].id }
  }

  rows.sort_by(it => (it.place.number, alphabetical(it.name)))
  proof permutation_map(rows, unsorted, it => it.half_points)
  prove every i in 0..rows.size {
    every j in 0..i { rows[i].id != rows[j].id }
  }

  prove every row in rows { standings.is_place(row.place, row.half_points, totals) }
  prove every row in rows { totals.has(row.half_points) }
  prove every row in rows {
    standings.is_place(row.place, row.half_points, rows.map(it => it.half_points))
  }

  prove every i in 0..rows.size {
    every j in 0..i { rows[j].half_points >= rows[i].half_points }
  } by {
    standings.more_points_place_higher(rows[i].half_points, rows[j].half_points, totals)
  }

  rows
}
