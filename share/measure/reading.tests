import ../suggestions { typed_complaints, typed_occupancy }

expect typed_occupancy.read(" 78.5 % ") == 78.5 and typed_complaints.read("2") == 2
expect ["%", "full", "78,5", "101", "1e99"].all(typed => typed_occupancy.read(typed) is none)

test "a unit that looks like part of a number isn't taken out of one" {
  growth = Definition { name: "Growth", unit: "-", lowest: -100 }
  stars = Definition { name: "Stars out of", unit: "5", highest: 5 }
  expect (growth.read("-5"), stars.read("4.5")) == (-5, 4.5)
}

// Whatever can be part of a number, and some things that can't.
const unit_pieces: [Str] = ["", "-", "+", ".", "0", "5", "e", " ", "%", "£", "/", ",", ",000"]

test "a number is read as itself if it fits, and is otherwise refused, whatever the unit" (
  thousandths: i16,
  precision: Precision,
  first: u8,
  second: u8,
) {
  unit = unit_pieces[first % unit_pieces.size] + unit_pieces[second % unit_pieces.size]
  definition = Definition { name: "Growth", unit, precision, lowest: -30, highest: 30 }
  for coarseness in [1, 5, 50, 500, 5000] {
    exact = Int(thousandths) / coarseness * coarseness
    full =
      "{if exact < 0 { "-" } else { "" }}{exact.abs() / 1000}.{(exact.abs() % 1000).zero_pad(3)}"
    fits = exact.abs() <= 30_000 and exact % (10 * precision.step) == 0
    for typed in [full, full.without_trailing_zeros()] {
      expect definition.read(typed)?.units == if fits { some(exact / 10) } else { none }
    }
  }
}

fn widest(unit: Str, precision: Precision = :hundredths) -> Definition {
  Definition { name: "Profit", unit, precision, lowest: -1_000_000_000, highest: 1_000_000_000 }
}

fn odd_units() -> List<Text> {
  unit_pieces.flat_map(first => unit_pieces.map(second => first + second))
    + ["$", "€", "¥", "₹", "£k", "per 1,000", "kWh  a day"]
}

test "any figure that a table shows is read back as itself, with or without its unit" (
  drawn: Figure,
  precision: Precision,
) {
  for unit in odd_units() {
    definition = widest(unit, precision: precision)
    for units in [drawn.units, -drawn.units, drawn.units % 10_000 * 100_000] {
      figure = Amount.units(units / precision.step * precision.step)
      shown = definition.show(figure)

      // A browser draws several spaces as one.
      for typed in [definition.number(figure), shown.replace("  ", " "), shown] {
        expect definition.read(typed)?.units == figure.units
      }
    }
  }
}

// Every text of up to this many pieces.
fn texts_of(pieces: [Str], most: Int) -> List<Text> {
  var texts: List<Text> = [""]
  for _ in 0..most {
    texts = [""] + texts.flat_map(text => pieces.map(piece => text + piece))
  }

  texts
}

test "a comma is accepted just where a table would write one" {
  definition = widest(each("", "£", "0", "1"))
  for number in texts_of(["0", "1", "01", ",", ",001", "."], 5) {
    if not number.has(',') { continue }
    plain = number.replace(",", "")
    is_right = plain.with_commas() == number and number.starts_with("1")
    for sign in ["", "-"] {
      expect definition.read(sign + number)
        == if is_right { definition.read(sign + plain) } else { none }
    }
  }
}

// How a figure was read before commas were, which managers' habits may rely on.
fn read_plainly(definition: Definition, typed: Str) -> Amount? {
  text = typed.trim()
  is_bare = text.bytes.all(it => it is '0'..='9' | '+' | '-' | '.')
  unit = if is_bare { "" } else { definition.unit.trim() }
  Amount.read((text.strip_suffix(unit) else text.strip_prefix(unit) else text).trim())
}

test "whatever could be read before commas were keeps its value, unless a table writes it" {
  for unit in odd_units() {
    definition = widest(unit)
    for typed in texts_of(["5", "0", "-", ".", "e", " ", unit], 4) {
      amount = read_plainly(definition, typed) else continue
      figure = Figure.of(amount) else continue

      // With the unit ",000", a table's 5,000 isn't 5.
      if typed.has(',') and typed.replace(",", "").with_commas() == typed { continue }
      expect definition.read(typed) == figure
    }
  }
}
