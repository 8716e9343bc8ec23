import ./measure { Multiplier, Precision }
import ./suggestions { occupancy, typed_occupancy }

fn figure_for(top: Top, bottom: Bottom, definition: Definition = occupancy) -> Figure? {
  figure_of(definition, Counts { top, bottom })
}

expect [figure_for(2401, 3000), figure_for(1601, 2000), figure_for(2399, 3000)] == [80, 80.1, 80]
expect figure_for(0, 3000) == 0 and figure_for(largest, largest) == 100
expect figure_for(1, 2, definition: typed_occupancy) is none

test "a figure has to be in range before it's rounded" {
  narrow = Definition { ..occupancy, lowest: 10, highest: 80 }
  expect [299, 300, 2400, 2401].map(top => figure_for(top, 3000, definition: narrow))
    == [none, 10, 80, none]
}

pub fn widest(multiplier: Multiplier, precision: Precision) -> Definition {
  Definition {
    name: "Rate",
    precision,
    lowest: -1_000_000_000,
    highest: 1_000_000_000,
    ratio: Ratio { top: "top", bottom: "bottom", multiplier },
  }
}

test "the largest counts and range are worked out exactly" {
  definition = widest(:thousand, :hundredths)
  expect [999, 1000, 1001, largest].map(it => figure_for(largest, it, definition: definition))
    == [none, 1_000_000_000, 999_000_999, 1000]
}

test "a figure is what long division gives, going up if the next digit is 5 or more" (
  top: u16,
  drawn: u8,
  precision: Precision,
) {
  (multiplier, zeros) = each((Multiplier.one, 0), (Multiplier.hundred, 2), (Multiplier.thousand, 3))
  for bottom in [Int(drawn) + 1, 2, 8, 400, 2000] {
    var digits = Int(top) / bottom, rest = Int(top) % bottom
    for _ in 0..zeros + precision.places {
      (digits, rest) = (digits * 10 + rest * 10 / bottom, rest * 10 % bottom)
    }

    if rest * 10 / bottom >= 5 { digits += 1 }
    expect figure_for(top, bottom, definition: widest(multiplier, precision))?.units
      == digits * precision.step
  }
}

fn outcome(top: Str, bottom: Str) -> Text {
  ratio = occupancy.ratio else panic("it's worked out")
  (counts, figure) = read(occupancy, ratio, top, bottom) catch e { return e.side.name }
  "{counts.words()} is {figure}"
}

test "counts are whole numbers, with commas as for figures" {
  expect [outcome("2,401", " 3000 "), outcome("2401.0", "3,000")].all(
    it => it == "2,401 of 3,000 is 80.00"
  )
  for mistake in ["", "2.5", "-1", "2,5", "0,001", "5%", "five", "1,000,000,001"] {
    expect outcome(mistake, "1,000,000,000") == "top" and outcome("0", mistake) == "bottom"
  }

  expect outcome("0", "0") == "bottom" and outcome("3,001", "3,000") == "top"
}

test "a slider has just counts that could be sent, and reaches as far as they do" (
  bottom: Bottom,
  multiplier: Multiplier,
  lowest: i16,
  span: u16,
) {
  (low, high) = (Int(lowest), Int(lowest) + span + 1)
  [a, b] = [low, high].filter_map(it => Figure.of(Amount.units(it))) else panic("both are small")
  definition = Definition { ..widest(multiplier, :hundredths), lowest: a, highest: b }
  (first, last) = tops_covering(definition, bottom, low, high)
  for top in [0, first - 1, first, last, last + 1, largest].filter_map(it => Top.of(it)) {
    expect (figure_for(top, bottom, definition: definition) is not none) == (first <= top <= last)
  }
}
