// What hotels are ranked on, and the figures that they report for it.
part measure/reading, measure/versions, measure/writing

import json { Json }
import ./names { Name }

pub type Amount = Decimal(2)

pub type Figure = Amount
  where -1_000_000_000 <= it <= 1_000_000_000, "Enter a number of up to a billion."

pub type Unit = Text where it.char_count() <= 12, "Keep the unit to 12 characters."

pub table Direction | label: Str {
  higher            | "Higher is better"
  lower             | "Lower is better"
}

// `step` is the smallest difference between two figures, in hundredths.
pub table Precision | step: Int | places: Size | label: Str {
  whole             | 100       | 0            | "whole numbers"
  tenths            | 10        | 1            | "one decimal place"
  hundredths        | 1         | 2            | "two decimal places"
}

pub table Multiplier | factor: Int {
  one                | 1
  hundred            | 100
  thousand           | 1000
}

// How a figure is worked out from two counts, which have these names.
pub data Ratio { top: Name, bottom: Name, multiplier: Multiplier = :hundred }

pub data Definition {
  name: Name,
  unit: Unit = "",
  better: Direction = :higher,
  precision: Precision = :tenths,
  lowest: Figure = 0,
  highest: Figure = 100,
  ratio: Ratio? = none,  // Without one, the figure is typed.
}
  where lowest < highest, "The highest possible figure has to be above the lowest.",
    lowest.units % precision.step == 0 and highest.units % precision.step == 0,
    "The lowest and highest figures have too many decimal places."

// `ratio_edits` is how many times it has had a new multiplier or name for a count.
pub data Measure { key id: Text, definition: Definition, ratio_edits: Int = 0 }

// Everyone in the league may see all of a measure.
pub Measure is Json
pub Definition is Json
pub Ratio is Json

// A hotel's figures for a month, by the id of their measure. One that's missing has no entry.
pub type Figures = Map<Text, Figure>

// A measure has two ranges, which differ only if it's worked out and its range goes below zero.
// - The stated range is the director's. Use it to check a figure that has been typed or saved.
// - The reportable one stops at zero, as counts do. Use it for what's advised, and for sliders.

// Whether it's within the director's limits, and has no more decimal places than they allow.
pub fn Definition.fits_stated_range(self, figure: Figure) -> Bool {
  @lowest <= figure <= @highest and figure.units % @precision.step == 0
}

pub fn Definition.is_reportable(self, figure: Figure) -> Bool {
  // Claims and code both call this, so only this claim would notice a mistake in it.
  claim result == (@fits_stated_range(figure) and (@ratio is none or figure >= 0))

  @fits_stated_range(figure) and figure >= @lowest_reportable()
}

// It's false for a worked-out measure whose whole range is below zero.
pub fn Definition.has_reportable_figure(self) -> Bool {
  claim result == any figure: Figure { @is_reportable(figure) }

  @is_reportable(@highest)
}

// This is above `highest` if there's no reportable figure.
pub fn Definition.lowest_reportable(self) -> Figure {
  if @ratio is not none and @lowest < 0 { 0 } else { @lowest }
}
