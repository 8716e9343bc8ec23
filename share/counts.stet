// The two counts that a hotel sends for a measure which is worked out, and the figure that they
// give.
import json { Json }
import ./measure { Amount, Definition, Figure, Ratio }

pub const largest = 1_000_000_000

pub type Top = Int where 0 <= it <= largest
pub type Bottom = Int where 1 <= it <= largest
pub data Counts { top: Top, bottom: Bottom }

pub Counts is Json

// The counts behind a hotel's worked-out figures for a month, by the id of their measure.
pub type CountsByMeasure = Map<Text, Counts>

// Returns none if these counts couldn't be sent, since the measure is typed or they're out of
// range.
pub fn figure_of(definition: Definition, counts: Counts) -> Figure? {
  claim (result is not none) == is_in_range(definition, counts)
  claim if result is some(figure) {
    definition.accepts(figure) and rounds_to(definition, counts, figure)
  }

  ratio = try definition.ratio
  (scaled, bottom) = (counts.top * hundredths(ratio), counts.bottom)
  if scaled < i128(definition.lowest.units) * bottom { return none }
  if scaled > i128(definition.highest.units) * bottom { return none }
  step = definition.precision.step
  Figure.of(Amount.units((2 * scaled + bottom * step) / (2 * bottom * step) * step))
}

// What equal counts come to, in the hundredths that a figure is kept in.
fn hundredths(ratio: Ratio) -> Int { 100 * ratio.multiplier.factor }

// ## Typing them

pub type Side = top | bottom

// Why two typed counts are refused, and which of them to say so beside.
pub data Refusal { side: Side, message: Text }

// Reads what someone typed for a measure that has this ratio. A blank is refused like any mistake.
pub fn read(definition: Definition, ratio: Ratio, top: Str, bottom: Str) -> (Counts, Figure) {
  claim if succeeds { figure_of(definition, result.0) == result.1 }

  counts = Counts {
    top: Top.of(read_count(top, :top, ratio)) else fail not_a_count(:top, ratio),
    bottom: Bottom.of(read_count(bottom, :bottom, ratio)) else fail not_a_count(:bottom, ratio),
  }

  figure = figure_of(definition, counts) else fail Refusal {
    side: :top,
    message: "{counts.words()} gives a figure outside the range of {definition.range()}.",
  }

  (counts, figure)
}

// A count is typed just as a whole figure is.
const any_count = Definition { name: "Count", precision: :whole, highest: 1_000_000_000 }

fn read_count(typed: Str, side: Side, ratio: Ratio) -> Int {
  if typed.is_blank() {
    fail Refusal { side, message: "Enter {side.name_in(ratio)} too, or leave both counts blank." }
  }

  (any_count.read(typed) else fail not_a_count(side, ratio)).units / 100
}

fn not_a_count(side: Side, ratio: Ratio) -> Refusal {
  least = if side is :top { 0 } else { 1 }
  Refusal {
    side,
    message: "Enter {side.name_in(ratio)} as a whole number from {least} to {largest.with_commas()}.",
  }
}

fn Side.name_in(self, ratio: Ratio) -> Text {
  if self is :top { ratio.top } else { ratio.bottom }
}

// As in "2,401 of 3,000".
pub fn Counts.words(self) -> Text { "{@top.with_commas()} of {@bottom.with_commas()}" }

// ## What the claims mean

// The exact figure, in hundredths, is this divided by the bottom count.
spec fn numerator(ratio: Ratio, counts: Counts) -> Int {
  match ratio.multiplier {
    :one => counts.top * 100
    :hundred => counts.top * 100 * 100
    :thousand => counts.top * 1000 * 100
  }
}

spec fn is_in_range(definition: Definition, counts: Counts) -> Bool {
  definition.ratio is some(ratio)
    and definition.lowest.units * counts.bottom <= numerator(ratio, counts)
    and numerator(ratio, counts) <= definition.highest.units * counts.bottom
}

// The exact figure is at most half a step below this one, and less than half a step above it.
spec fn rounds_to(definition: Definition, counts: Counts, figure: Figure) -> Bool {
  step = definition.precision.step
  definition.ratio is some(ratio)
    and (2 * figure.units - step) * counts.bottom <= 2 * numerator(ratio, counts)
    and 2 * numerator(ratio, counts) < (2 * figure.units + step) * counts.bottom
}
