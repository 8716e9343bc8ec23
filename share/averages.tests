import ./standings { Entrant }

const november = YearMonth { year: 2026, month: 11 }

fn average_of(figures: [Figure?], precision: Precision) -> Average? {
  definition = Definition {
    name: "Profit",
    precision,
    lowest: -1_000_000_000,
    highest: 1_000_000_000,
  }

  var contest = Contest { measures: [Measure { id: "profit", definition }], entrants: [] }
  for i, figure in figures {
    contest.entrants.push(Entrant { id: "{i}", name: "{i}", town: "Leeds", figures: Map() })
    contest = contest.with_figure("{i}", "profit", figure else continue)
  }

  of_month(november, contest).get("profit")
}

test "a half goes to the higher number, on both sides of zero" {
  expect average_of([80, 70.1], :tenths)?.shown() == "75.1"
  expect average_of([2, 3], :whole)?.shown() == "3"
  expect average_of([-2, -3], :whole)?.shown() == "-2"
  expect average_of([-2, -3, -3], :whole)?.shown() == "-3"
  expect average_of([0, -0.01], :hundredths)?.shown() == "0.00"
}

test "a missing figure is left out, and a zero isn't" {
  average = average_of([none, 0, 8], :whole)
  expect average?.figure == 4 and average?.hotels() == "2 hotels"
  expect average_of([none, 8], :whole)?.hotels() == "1 hotel"
  expect average_of([none, none], :whole) is none and average_of([], :whole) is none
}

test "the largest figures have an average" {
  limit: Figure = each(-1_000_000_000, 1_000_000_000)
  expect average_of(List.filled(1000, some(limit)), each(Precision.all))?.figure == limit
}

test "an average is the nearest figure to the mean, and the higher of two as near" (
  drawn: List<i8?>,
  precision: Precision,
) {
  steps = drawn.filter_map(it => it.map(n => Int(n)))
  candidates = List.filled_by(256, i => i - 128)
  nearest = candidates.min_by(it => ((it * steps.size - steps.sum()).abs(), -it))
  average =
    average_of(drawn.map(it => Figure.of(Amount.units(Int(try it) * precision.step))), precision)
  expect average?.figure.units
    == if steps.is_empty() { none } else { nearest.map(it => it * precision.step) }
  expect (average?.hotel_count else 0) == steps.size
}
