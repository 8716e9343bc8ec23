// Writes figures, and a measure's limits, as the screens show them.
part of measure

// These are written in front of a figure.
fn is_currency(unit: Str) -> Bool { unit is "£" | "$" | "€" | "¥" | "₹" }

// The stated range and the precision, as in "0 to 100, one decimal place".
pub fn Definition.limits(self) -> Text { "{@range()}, {@precision.label}" }

// As in "complaints × 100 ÷ stays".
pub fn Ratio.words(self) -> Text {
  times = if @multiplier is :one { "" } else { " × {@multiplier.factor.with_commas()}" }
  "{@top}{times} ÷ {@bottom}"
}

pub fn Definition.range(self) -> Text { "{shortest(@lowest)} to {shortest(@highest)}" }

// Writes an amount as someone would type it.
pub fn shortest(amount: Amount) -> Text { amount.text().without_trailing_zeros() }

// Writes an amount to this measure's precision, with no unit.
fn Definition.number(self, amount: Amount) -> Text {
  full = amount.text().with_commas()
  unwanted = if @precision is :whole { ".00".size } else { 2 - @precision.places }
  full[..full.size - unwanted]
}

// Writes a figure with its unit, as in "78.5%", "£52.40" or "26 min".
pub fn Definition.show(self, figure: Amount) -> Text {
  (number, unit) = (@number(figure), @unit.trim())
  match unit {
    _ if is_currency(unit) and figure < 0 => "-{unit}{@number(figure.abs())}"
    _ if is_currency(unit) => "{unit}{number}"
    "" | "%" => "{number}{unit}"
    else => "{number} {unit}"
  }
}

// Writes the difference between two figures. "2% more" could be misread as a share of the figure,
// and "2 more" as a count.
pub fn Definition.show_gap(self, gap: Amount) -> Text {
  if @unit.trim() != "%" { return @show(gap) }
  number = @number(gap)
  "{number} percentage {if number == "1" { "point" } else { "points" }}"
}
