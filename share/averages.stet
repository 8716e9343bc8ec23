// The league's average for each measure. It's only shown, and no points or advice depend on it.
import json { Json }
import time { YearMonth }
import ./measure { Amount, Definition, Figure, Measure, Precision }
import ./month_names { month_title }
import ./standings { Contest }

// `definition` is the measure as that month had it, which says how to write the figure.
pub data Average { month: YearMonth, definition: Definition, figure: Figure, hotel_count: Int }

pub Average is Json

// By the id of their measure. One that has no figures has no entry.
pub type Averages = Map<Text, Average>

// `contest` has to be that month's.
pub fn of_month(month: YearMonth, contest: Contest) -> Averages {
  claim are_all_of(result, month, contest)

  var found: Averages = Map()
  for chosen in contest.measures {
    found[chosen.id] = of_measure(month, contest, chosen) else continue
  }

  found
}

// Takes each measure's average from `newer` if it's there, and otherwise from `older`.
pub fn freshest(newer: Averages, older: Averages) -> Averages {
  claim every id: Text { result.get(id) == (newer.get(id) else older.get(id)) }

  var found = copy older
  for id, average in newer {
    invariant every other: Text {
      found.get(other)
        == if newer.has(other) and not _rest.has(other) {
          newer.get(other)
        } else {
          older.get(other)
        }
    }

    found[id] = average
  }

  found
}

fn of_measure(month: YearMonth, contest: Contest, chosen: Measure) -> Average? {
  claim (result is none) == (reporters(contest, chosen.id) == 0)
  claim if result is some(average) { average.month == month and average.is_of(contest, chosen) }

  figures = contest.entrants.filter_map(it => it.figure(chosen))
  prove figures.sum(it => it.units) == reported_total(contest, chosen.id)
  if figures.is_empty() { return none }
  Average {
    month,
    definition: chosen.definition,
    figure: mean(figures, chosen.definition.precision),
    hotel_count: figures.size,
  }
}

// A half goes to the higher number, below zero too.
fn mean(figures: [Figure], precision: Precision) -> Figure {
  require not figures.is_empty()
  claim is_rounded_mean(result, figures.sum(it => it.units), figures.size, precision)

  // Rounding never makes the league look better than its best hotel, or worse than its worst.
  claim if figures.all(it => it.units % precision.step == 0) {
    figures.any(it => it <= result) and figures.any(it => it >= result)
  }

  (total, divisor) = (figures.sum(it => it.units), figures.size * precision.step)
  steps = (2 * total + divisor).floor_div(2 * divisor)
  rounded = Figure.of(Amount.units(steps * precision.step))
    else panic("a mean of figures is within their limits")
  proof total_is_bounded(figures, rounded.units - precision.step, rounded.units + precision.step)
  rounded
}

// As in "75.1%".
pub fn Average.shown(self) -> Text { @definition.show(@figure) }

// As in "2 hotels".
pub fn Average.hotels(self) -> Text { @hotel_count.with_noun("hotel", "hotels") }

// As in "League average: 75.1% (November 2026, 2 hotels)".
pub fn Average.words(self) -> Text {
  "League average: {@shown()} ({month_title(@month)}, {@hotels()})"
}

// ## What the claims mean

// Whether each of these is right for that month, and each measure that has a figure has one.
pub spec fn are_all_of(found: Averages, month: YearMonth, contest: Contest) -> Bool {
  (every id, average in found { average.month == month and average.is_from(contest, id) })
    and every chosen in contest.measures {
      found.has(chosen.id) or reporters(contest, chosen.id) == 0
    }
}

pub spec fn Average.is_from(self, contest: Contest, measure_id: Str) -> Bool {
  any chosen in contest.measures { chosen.id == measure_id and @is_of(contest, chosen) }
}

spec fn Average.is_of(self, contest: Contest, chosen: Measure) -> Bool {
  @definition == chosen.definition
    and @hotel_count == reporters(contest, chosen.id)
    and is_rounded_mean(
      @figure,
      reported_total(contest, chosen.id),
      @hotel_count,
      chosen.definition.precision,
    )
}

pub spec fn reporters(contest: Contest, measure_id: Str) -> Int {
  contest.entrants.count(it => it.figures.has(measure_id))
}

// In hundredths.
spec fn reported_total(contest: Contest, measure_id: Str) -> Int {
  contest.entrants.sum(it => it.figures.get(measure_id)?.units else 0)
}

// The exact mean is at most half a step below this figure, and less than half a step above it.
spec fn is_rounded_mean(figure: Figure, total: Int, count: Int, precision: Precision) -> Bool {
  step = precision.step
  figure.units % step == 0
    and (2 * figure.units - step) * count <= 2 * total
    and 2 * total < (2 * figure.units + step) * count
}

// ## Lemmas

proof fn total_is_bounded(figures: [Figure], below: Int, above: Int) {
  claim if figures.all(it => it.units <= below) {
    figures.sum(it => it.units) <= below * figures.size
  }

  claim if figures.all(it => it.units >= above) {
    figures.sum(it => it.units) >= above * figures.size
  }

  if figures.size > 0 { total_is_bounded(figures[..figures.size - 1], below, above) }
}
