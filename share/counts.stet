// The two counts that a hotel sends for a measure which is worked out, and the figure that they
// give.
import json { Json }
import ./measure { Amount, Definition, Direction, Figure, Ratio }
import ./points { beats }

pub const largest = 1_000_000_000

pub type Top = Int where 0 <= it <= largest
pub type Bottom = Int where 1 <= it <= largest
pub data Counts { top: Top, bottom: Bottom }

pub Counts is Json

// The counts behind a hotel's worked-out figures for a month, by the id of their measure.
pub type CountsByMeasure = Map<Text, Counts>

// Returns none if these counts couldn't be sent, since the measure is typed or they're out of
// range.
pub fn figure_of(definition: Definition, counts: Counts) -> Figure? {
  claim (result is not none) == is_in_range(definition, counts)
  claim if result is some(figure) {
    definition.is_reportable(figure) and rounds_to(definition, counts, figure)
  }

  ratio = try definition.ratio
  (scaled, bottom) = (counts.top * hundredths(ratio), counts.bottom)
  if scaled < i128(definition.lowest.units) * bottom { return none }
  if scaled > i128(definition.highest.units) * bottom { return none }
  step = definition.precision.step
  Figure.of(Amount.units((2 * scaled + bottom * step) / (2 * bottom * step) * step))
}

// What equal counts come to, in the hundredths that a figure is kept in.
fn hundredths(ratio: Ratio) -> Int { 100 * ratio.multiplier.factor }

// ## Another top count

// A change in a hotel's top count, with its bottom count unchanged, and the figure that it gives.
pub data Recount { from: Top, to: Top, figure: Figure }

pub fn Counts.with_top(self, top: Top) -> Counts { Counts { top, bottom: @bottom } }

// Returns the smallest change that takes the figure to `goal` or beyond, going higher or lower.
// It's none if no such count could be sent.
pub fn reaching(definition: Definition, own: Counts, toward: Direction, goal: Figure) -> Recount? {
  require definition.fits_stated_range(goal)
  require figure_of(definition, own) is some(start) and beats(toward, goal, start)

  claim if result is some(recount) {
    recount.is_of(definition, own) and not beats(toward, goal, recount.figure)
  }

  claim every top: Top {
    if figure_of(definition, own.with_top(top)) is some(figure)
        and not beats(toward, goal, figure) {
      result is some(recount) and recount.is_no_more_than(top)
    }
  }

  to = try Top.of(first_top_at(definition, own, toward, goal))
  Recount { from: own.top, to, figure: try figure_of(definition, own.with_top(to)) }
}

// Returns the top count at which a figure that's going higher or lower gets to `goal`. It may be
// far outside those that can be sent.
fn first_top_at(definition: Definition, own: Counts, toward: Direction, goal: Figure) -> i128 {
  require definition.fits_stated_range(goal)
  claim every top: Top {
    if figure_of(definition, own.with_top(top)) is some(figure) {
      beats(toward, goal, figure) == (if toward is :higher { top < result } else { top > result })
    }
  }

  ratio = definition.ratio else panic("only a measure that's worked out has counts")
  step = definition.precision.step

  // A figure rounds to the goal from half a step below it, until just short of half a step above.
  twice_the_edge = 2 * goal.units + (if toward is :higher { -step } else { step })
  at_edge = rounded_up(i128(twice_the_edge) * own.bottom, 2 * hundredths(ratio))
  prove every top: Top {
    if figure_of(definition, own.with_top(top)) is some(figure) {
      (2 * figure.units > twice_the_edge) == (top >= at_edge)
    }
  } by {
    if figure_of(definition, own.with_top(top)) is some(figure) {
      scaling_keeps_order(twice_the_edge, 2 * figure.units - step, own.bottom)
      scaling_keeps_order(2 * figure.units + step, twice_the_edge, own.bottom)
    }
  }

  if toward is :higher { at_edge } else { at_edge - 1 }
}

// Returns the first and last of the top counts that cover these figures, which are in hundredths,
// as far as they could be sent. The figures have to be around one that this bottom count has given.
pub fn tops_covering(definition: Definition, bottom: Bottom, low: Int, high: Int) -> (Int, Int) {
  per_top = hundredths(definition.ratio else panic("only a measure that's worked out has counts"))
  least = max(0, rounded_up(i128(definition.lowest.units) * bottom, per_top))
  most = min(largest, (i128(definition.highest.units) * bottom).floor_div(per_top))
  (
    Int(max(least, (i128(low) * bottom).floor_div(per_top))),
    Int(min(most, rounded_up(i128(high) * bottom, per_top))),
  )
}

fn rounded_up(dividend: i128, divisor: Int) -> i128 {
  require divisor > 0

  (dividend + divisor - 1).floor_div(divisor)
}

// ## Typing them

pub type Side = top | bottom

// Why two typed counts are refused, and which of them to say so beside.
pub data Refusal { side: Side, message: Text }

// Reads what someone typed for a measure that has this ratio. A blank is refused like any mistake.
pub fn read(definition: Definition, ratio: Ratio, top: Str, bottom: Str) -> (Counts, Figure) {
  claim if succeeds { figure_of(definition, result.0) == result.1 }

  counts = Counts {
    top: Top.of(read_count(top, :top, ratio)) else fail not_a_count(:top, ratio),
    bottom: Bottom.of(read_count(bottom, :bottom, ratio)) else fail not_a_count(:bottom, ratio),
  }

  figure = figure_of(definition, counts) else fail Refusal {
    side: :top,
    message: "{counts.words()} gives a figure outside the range of {definition.range()}.",
  }

  (counts, figure)
}

// A count is typed just as a whole figure is.
const any_count = Definition { name: "Count", precision: :whole, highest: 1_000_000_000 }

fn read_count(typed: Str, side: Side, ratio: Ratio) -> Int {
  if typed.is_blank() {
    fail Refusal { side, message: "Enter {side.name_in(ratio)} too, or leave both counts blank." }
  }

  (any_count.read(typed) else fail not_a_count(side, ratio)).units / 100
}

fn not_a_count(side: Side, ratio: Ratio) -> Refusal {
  least = if side is :top { 0 } else { 1 }
  Refusal {
    side,
    message: "Enter {side.name_in(ratio)} as a whole number from {least} to {largest.with_commas()}.",
  }
}

fn Side.name_in(self, ratio: Ratio) -> Text {
  if self is :top { ratio.top } else { ratio.bottom }
}

// As in "2,401 of 3,000".
pub fn Counts.words(self) -> Text { "{@top.with_commas()} of {@bottom.with_commas()}" }

// ## What the claims mean

// Counts can give any reportable figure up to this, since its hundredths fit in a top count. Above
// it they may not, as for 999,999,999.99 with a multiplier of 1.
pub const reachable_limit: Figure = 10_000_000

// Whether a hotel with these counts could have sent the new one, and would have had that figure.
pub spec fn Recount.is_of(self, definition: Definition, own: Counts) -> Bool {
  @from == own.top and figure_of(definition, Counts { top: @to, bottom: own.bottom }) == @figure
}

// Whether changing to `other` instead, in either direction, would be at least as large a change.
pub spec fn Recount.is_no_more_than(self, other: Top) -> Bool {
  max(@to - @from, @from - @to) <= max(other - @from, @from - other)
}

// The exact figure, in hundredths, is this divided by the bottom count.
spec fn numerator(ratio: Ratio, counts: Counts) -> Int {
  match ratio.multiplier {
    :one => counts.top * 100
    :hundred => counts.top * 100 * 100
    :thousand => counts.top * 1000 * 100
  }
}

spec fn is_in_range(definition: Definition, counts: Counts) -> Bool {
  definition.ratio is some(ratio)
    and definition.lowest.units * counts.bottom <= numerator(ratio, counts)
    and numerator(ratio, counts) <= definition.highest.units * counts.bottom
}

// The exact figure is at most half a step below this one, and less than half a step above it.
spec fn rounds_to(definition: Definition, counts: Counts, figure: Figure) -> Bool {
  step = definition.precision.step
  definition.ratio is some(ratio)
    and (2 * figure.units - step) * counts.bottom <= 2 * numerator(ratio, counts)
    and 2 * numerator(ratio, counts) < (2 * figure.units + step) * counts.bottom
}

// ## Lemmas

pub proof fn some_counts_give(definition: Definition, figure: Figure) {
  require definition.is_reportable(figure)
  claim if definition.ratio is not none and figure <= reachable_limit {
    any sent: Counts { figure_of(definition, sent) == figure }
  }

  if definition.ratio is some(ratio) and figure <= reachable_limit {
    prove figure_of(definition, Counts { top: figure.units, bottom: hundredths(ratio) }) == figure
  }
}
