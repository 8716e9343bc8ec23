// What hotels are ranked on, and the figures that they report for it.
import json { Json }
import ./names { Name }

pub type Amount = Decimal(2)

pub type Figure = Amount
  where -1_000_000_000 <= it <= 1_000_000_000, "Enter a number of up to a billion."

pub type Unit = Text where it.char_count() <= 12, "Keep the unit to 12 characters."

pub table Direction | label: Str {
  higher            | "Higher is better"
  lower             | "Lower is better"
}

// `step` is the smallest difference between two figures, in hundredths.
pub table Precision | step: Int | places: Size | label: Str {
  whole             | 100       | 0            | "whole numbers"
  tenths            | 10        | 1            | "one decimal place"
  hundredths        | 1         | 2            | "two decimal places"
}

pub table Multiplier | factor: Int {
  one                | 1
  hundred            | 100
  thousand           | 1000
}

// How a figure is worked out from two counts, which have these names.
pub data Ratio { top: Name, bottom: Name, multiplier: Multiplier = :hundred }

pub data Definition {
  name: Name,
  unit: Unit = "",
  better: Direction = :higher,
  precision: Precision = :tenths,
  lowest: Figure = 0,
  highest: Figure = 100,
  ratio: Ratio? = none,  // Without one, the figure is typed.
}
  where lowest < highest, "The highest possible figure has to be above the lowest.",
    lowest.units % precision.step == 0 and highest.units % precision.step == 0,
    "The lowest and highest figures have too many decimal places."

// `ratio_edits` is how many times it has had a new multiplier or name for a count.
pub data Measure { key id: Text, definition: Definition, ratio_edits: Int = 0 }

// Everyone in the league may see all of a measure.
pub Measure is Json
pub Definition is Json
pub Ratio is Json

// A hotel's figures for a month, by the id of their measure. One that's missing has no entry.
pub type Figures = Map<Text, Figure>

// How a figure comes from its counts.
pub data Formula { multiplier: Multiplier, precision: Precision }

// Returns none if the figure is typed.
pub fn Definition.formula(self) -> Formula? {
  @ratio.map(it => Formula { multiplier: it.multiplier, precision: @precision })
}

// What a figure stands for. A measure's range only says which figures can be entered, and so does a
// typed one's precision.
pub data Meaning { name: Text, unit: Text, better: Direction, ratio: Ratio?, formula: Formula? }

pub Formula is Json
pub Meaning is Json

pub fn Definition.meaning(self) -> Meaning {
  Meaning { name: @name, unit: @unit, better: @better, ratio: @ratio, formula: @formula() }
}

// Whether `later` is a version of this measure that its figures can be shown beside, as last
// time's.
pub fn Measure.carries_over_to(self, later: Measure) -> Bool {
  if @id != later.id { return false }
  (then, now) = (@definition, later.definition)
  if (then.name, then.unit, then.better) != (now.name, now.unit, now.better) { return false }
  if then.ratio is not none and now.ratio is not none { return then.ratio == now.ratio }

  // A typed version has no ratio to compare, though one may have been edited in between.
  @ratio_edits == later.ratio_edits
}

// A measure has two ranges, which differ only if it's worked out and its range goes below zero.
// - The stated range is the director's. Use it to check a figure that has been typed or saved.
// - The reportable one stops at zero, as counts do. Use it for any figure that's offered to a
//   hotel.

// Whether it's within the director's limits, and has no more decimal places than they allow.
pub fn Definition.fits_stated_range(self, figure: Figure) -> Bool {
  @lowest <= figure <= @highest and figure.units % @precision.step == 0
}

pub fn Definition.is_reportable(self, figure: Figure) -> Bool {
  // Claims and code both call this, so only this claim would notice a mistake in it.
  claim result == (@fits_stated_range(figure) and (@ratio is none or figure >= 0))

  @fits_stated_range(figure) and figure >= @lowest_reportable()
}

// It's false for a worked-out measure whose whole range is below zero.
pub fn Definition.has_reportable_figure(self) -> Bool {
  claim result == any figure: Figure { @is_reportable(figure) }

  @is_reportable(@highest)
}

// This is above `highest` if there's no reportable figure.
pub fn Definition.lowest_reportable(self) -> Figure {
  if @ratio is not none and @lowest < 0 { 0 } else { @lowest }
}

// Reads what someone typed, with or without the unit. It's none unless that's a figure which fits.
pub fn Definition.read(self, typed: Str) -> Figure? {
  number = @without_unit(typed)
  if has_stray_comma(number) { return none }
  figure = try Figure.of(try Amount.read(number.replace(",", "")))
  if @fits_stated_range(figure) { figure } else { none }
}

// Says why `read` gave none.
pub fn Definition.refusal(self, typed: Str) -> Text {
  if has_stray_comma(@without_unit(typed)) {
    "Decimals take a point, as in 8.5. A comma only separates thousands, as in 1,500."
  } else {
    "{@name} takes {@limits()}."
  }
}

fn Definition.without_unit(self, typed: Str) -> Text {
  // A table draws several spaces as one.
  (text, unit) = (typed.words().list().join(" "), @unit.words().list().join(" "))

  // A unit such as "-" or "5" mustn't be taken out of a bare number. A comma that can only be the
  // unit's, as in 2.5,000, shows that the number isn't bare.
  is_bare = text.bytes.all(it => it is '0'..='9' | '+' | '-' | '.' | ',')
  if is_bare and not (unit.has(',') and has_stray_comma(text)) { return text }
  if is_currency(unit) and text.strip_prefix("-{unit}") is some(rest) { return "-{rest.trim()}" }
  (text.strip_suffix(unit) else text.strip_prefix(unit) else text).trim()
}

// Whether any comma does something other than separate thousands. A sign or a wrong unit beside
// the number isn't the comma's fault.
fn has_stray_comma(text: Str) -> Bool {
  numbers = text.bytes.map(it => if it is '0'..='9' | '.' | ',' { it } else { ' ' })
  numbers.words().list().any(number => {
    (whole, fraction) = number.cut('.')
    if fraction?.has(',') == true { return true }
    (lead, some(rest)) = whole.cut(',') else return false
    lead.size is not 1..=3 or lead[0] == '0' or rest.split(',').list().any(it => it.size != 3)
  })
}

// These are written in front of a figure.
fn is_currency(unit: Str) -> Bool { unit is "£" | "$" | "€" | "¥" | "₹" }

// The stated range and the precision, as in "0 to 100, one decimal place".
pub fn Definition.limits(self) -> Text { "{@range()}, {@precision.label}" }

// As in "complaints × 100 ÷ stays".
pub fn Ratio.words(self) -> Text {
  times = if @multiplier is :one { "" } else { " × {@multiplier.factor.with_commas()}" }
  "{@top}{times} ÷ {@bottom}"
}

pub fn Definition.range(self) -> Text { "{shortest(@lowest)} to {shortest(@highest)}" }

// Writes an amount as someone would type it.
pub fn shortest(amount: Amount) -> Text { amount.text().without_trailing_zeros() }

// Writes an amount to this measure's precision, with no unit.
fn Definition.number(self, amount: Amount) -> Text {
  full = amount.text().with_commas()
  unwanted = if @precision is :whole { ".00".size } else { 2 - @precision.places }
  full[..full.size - unwanted]
}

// Writes a figure with its unit, as in "78.5%", "£52.40" or "26 min".
pub fn Definition.show(self, figure: Amount) -> Text {
  (number, unit) = (@number(figure), @unit.trim())
  match unit {
    _ if is_currency(unit) and figure < 0 => "-{unit}{@number(figure.abs())}"
    _ if is_currency(unit) => "{unit}{number}"
    "" | "%" => "{number}{unit}"
    else => "{number} {unit}"
  }
}

// Writes the difference between two figures. "2% more" could be misread as a share of the figure,
// and "2 more" as a count.
pub fn Definition.show_gap(self, gap: Amount) -> Text {
  if @unit.trim() != "%" { return @show(gap) }
  number = @number(gap)
  "{number} percentage {if number == "1" { "point" } else { "points" }}"
}

pub const occupancy = Definition { name: "Occupancy", unit: "%" }
pub const guest_rating = Definition { name: "Guest rating", lowest: 1, highest: 10 }
pub const complaints = Definition { name: "Complaints per 100 stays", better: :lower }

pub const counted_occupancy = Definition {
  ..occupancy,
  ratio: Ratio { top: "room nights sold", bottom: "room nights available" },
}

pub const counted_complaints = Definition {
  ..complaints,
  ratio: Ratio { top: "complaints", bottom: "stays" },
}

// A director can add any of these with one press.
pub const suggestions: List<Definition> = [
  counted_occupancy,
  guest_rating,
  counted_complaints,
  Definition { name: "Direct bookings", unit: "%", precision: :whole },
  Definition {
    name: "Room turnaround",
    unit: "min",
    better: :lower,
    precision: :whole,
    lowest: 1,
    highest: 240,
  },
]
