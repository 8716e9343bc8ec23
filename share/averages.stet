// The league's average for each measure. It's only shown, and no points or advice depend on it.
import json { Json }
import time { YearMonth }
import ./measure { Amount, Definition, Figure, Measure, Precision }
import ./month_names { month_title }
import ./standings { Contest }

// `definition` is the measure as that month had it, which says how to write the figure.
pub data Average { month: YearMonth, definition: Definition, figure: Figure, hotel_count: Int }

pub Average is Json

// By the id of their measure. One that has no figures has no entry.
pub type Averages = Map<Text, Average>

// `contest` has to be that month's.
pub fn of_month(month: YearMonth, contest: Contest) -> Averages {
  var found: Averages = Map()
  for chosen in contest.measures {
    found[chosen.id] = of_measure(month, contest, chosen) else continue
  }

  found
}

// Those of a closed month's averages that can be shown beside a later month's measures.
pub fn carried_over(month: YearMonth, contest: Contest, beside: [Measure]) -> Averages {
  var found: Averages = Map()
  for chosen in contest.measures {
    if beside.any(now => now.id == chosen.id and chosen.carries_over_to(now)) {
      found[chosen.id] = of_measure(month, contest, chosen) else continue
    }
  }

  found
}

fn of_measure(month: YearMonth, contest: Contest, chosen: Measure) -> Average? {
  figures = contest.entrants.filter_map(it => it.figure(chosen))
  if figures.is_empty() { return none }
  Average {
    month,
    definition: chosen.definition,
    figure: mean(figures, chosen.definition.precision),
    hotel_count: figures.size,
  }
}

// A half goes to the higher number, below zero too.
fn mean(figures: [Figure], precision: Precision) -> Figure {
  require not figures.is_empty()

  (total, divisor) = (figures.sum(it => it.units), figures.size * precision.step)
  steps = (2 * total + divisor).floor_div(2 * divisor)
  Figure.of(Amount.units(steps * precision.step))
    else panic("a mean of figures is within their limits")
}

// As in "75.1%".
pub fn Average.shown(self) -> Text { @definition.show(@figure) }

// As in "2 hotels".
pub fn Average.hotels(self) -> Text { @hotel_count.with_noun("hotel", "hotels") }

// As in "League average: 75.1% (November 2026, 2 hotels)".
pub fn Average.words(self) -> Text {
  "League average: {@shown()} ({month_title(@month)}, {@hotels()})"
}
