// How far a hotel is from gaining or losing points on one measure.
import ./counts { Counts, Recount, Top, figure_of }
import ./measure { Amount, Definition, Direction, Figure }
import ./points { beats, half_points, halves_against }

// Threats go by the stated range, so this doesn't stop at zero. The league's rule is that a rival
// which is level at zero is a threat whenever the director's range goes on below it.
pub fn best_stated(definition: Definition) -> Figure {
  // Claims and code both call this, so only this claim would notice a mistake in it.
  claim definition.fits_stated_range(result) and every other: Figure {
    if definition.fits_stated_range(other) { not beats(definition.better, other, result) }
  }

  if definition.better is :higher { definition.highest } else { definition.lowest }
}

// Advice goes by the reportable range, which these two are the ends of, if it has any figure.
fn best_reportable(definition: Definition) -> Figure {
  if definition.better is :higher { definition.highest } else { definition.lowest_reportable() }
}

pub fn worst_reportable(definition: Definition) -> Figure {
  if definition.better is :higher { definition.lowest_reportable() } else { definition.highest }
}

// Returns the worst reportable figure that beats this one, or none if nothing can.
pub fn just_better(definition: Definition, figure: Figure?) -> Figure? {
  // Every figure beats a missing one, and may beat one that's outside the reportable range.
  worst = worst_reportable(definition)
  if beats(definition.better, worst, figure) { return worst }
  one_step(definition, try figure, definition.better)
}

fn one_step(definition: Definition, figure: Figure, toward: Direction) -> Figure? {
  step = if toward is :higher { definition.precision.step } else { -definition.precision.step }
  next = try Figure.of(Amount.units(figure.units + step))
  if definition.is_reportable(next) { next } else { none }
}

fn all_fit(definition: Definition, figures: [Figure?]) -> Bool {
  figures.all(it => if it is some(figure) { definition.fits_stated_range(figure) } else { true })
}

spec fn passes_a_rival(
  definition: Definition,
  figure: Figure,
  own: Figure?,
  rivals: [Figure?],
) -> Bool {
  any rival in rivals {
    beats(definition.better, figure, rival) and not beats(definition.better, own, rival)
  }
}

// Returns the figure that's the smallest improvement to pass a rival. If the next rival is at the
// measure's limit, that's the figure which draws level. It's none if no figure would gain points.
pub fn target(definition: Definition, own: Figure?, rivals: [Figure?]) -> Figure? {
  require all_fit(definition, rivals)
  spec earned = half_points(definition.better, own, rivals)

  // A manager is never sent after a figure that can't be reported, or that would gain nothing.
  claim if result is some(figure) {
    definition.is_reportable(figure) and half_points(definition.better, figure, rivals) > earned
  }

  // If any figure would pass a rival then the target does, and it asks for no more.
  claim every other: Figure {
    if definition.is_reportable(other) and passes_a_rival(definition, other, own, rivals) {
      result is some(figure)
        and passes_a_rival(definition, figure, own, rivals)
        and not beats(definition.better, figure, other)
    }
  }

  // There's a target whenever any figure would gain points, even if only by drawing level.
  claim every other: Figure {
    if definition.is_reportable(other) and half_points(definition.better, other, rivals) > earned {
      result is not none
    }
  }

  // A target that passes nobody draws level with a rival at the limit, and nothing less would gain.
  claim if result is some(figure) and not passes_a_rival(definition, figure, own, rivals) {
    rivals.has(figure) and every other: Figure {
      if definition.is_reportable(other) and other != figure {
        beats(definition.better, figure, other)
          and half_points(definition.better, other, rivals) <= earned
      }
    }
  }

  if not definition.has_reportable_figure() { return none }
  next = try next_to_pass(definition, own, rivals)
  figure = just_better(definition, next) else best_reportable(definition)
  does_gain = figure != own and not beats(definition.better, next, figure)
  if does_gain { figure } else { none }
}

// Returns the worst of the figures that this one doesn't beat, which may be a missing one.
fn next_to_pass(definition: Definition, own: Figure?, rivals: [Figure?]) -> Figure?? {
  unbeaten = rivals.filter(it => not beats(definition.better, own, it))
  unbeaten.min_by(it => strength(definition, it))
}

// Returns the smallest change in the top count that passes a rival, or else the smallest that draws
// level with one. It's none if no count that could be sent would gain points.
pub fn count_target(
  definition: Definition,
  sent: Counts,
  own: Figure,
  rivals: [Figure?],
) -> Recount? {
  require all_fit(definition, rivals), figure_of(definition, sent) == own
  spec earned = half_points(definition.better, own, rivals)

  // A manager is never sent after a count that can't be sent, or that would gain nothing.
  claim if result is some(recount) {
    recount.is_of(definition, sent)
      and half_points(definition.better, recount.figure, rivals) > earned
  }

  // If any count would pass a rival then the advised one does, and it asks for no more.
  claim every top: Top {
    if figure_of(definition, sent.with_top(top)) is some(other)
        and passes_a_rival(definition, other, own, rivals) {
      result is some(recount)
        and passes_a_rival(definition, recount.figure, own, rivals)
        and recount.is_no_more_than(top)
    }
  }

  // There's advice whenever any count would gain points. If it only draws level, no less would do.
  claim every top: Top {
    if figure_of(definition, sent.with_top(top)) is some(other)
        and half_points(definition.better, other, rivals) > earned {
      result is some(recount)
        and (passes_a_rival(definition, recount.figure, own, rivals)
          or recount.is_no_more_than(top))
    }
  }

  next = try (try next_to_pass(definition, own, rivals))
  if just_better(definition, next) is some(goal)
      and counts.reaching(definition, sent, definition.better, goal) is some(recount) {
    return recount
  }

  if next == own { none } else { counts.reaching(definition, sent, definition.better, next) }
}

// A rival that's level can still pull ahead, unless they're both at the measure's limit.
fn could_take_points(definition: Definition, own: Figure, rival: Figure) -> Bool {
  beats(definition.better, own, rival) or (rival == own and own != best_stated(definition))
}

// Returns the figure of the rival that's closest to taking points. One that reported nothing is at
// no known distance, so it's left out.
pub fn nearest_chaser(definition: Definition, own: Figure, rivals: [Figure]) -> Figure? {
  claim if result is some(figure) {
    rivals.has(figure) and not beats(definition.better, figure, own)
  }

  claim every rival in rivals {
    if beats(definition.better, own, rival) {
      result is some(figure) and not beats(definition.better, rival, figure)
    }
  }

  // A rival that's level is the nearest of all, unless there's no better figure for it to reach.
  spec limit = if definition.better is :higher { definition.highest } else { definition.lowest }
  claim (result == own) == (rivals.has(own) and own != limit)

  rivals.filter(it => could_take_points(definition, own, it)).max_by(it => strength(definition, it))
}

// Returns the smallest change in the top count that would have cost any points, or none if no count
// that could be sent would have.
pub fn costly_slip(
  definition: Definition,
  sent: Counts,
  own: Figure,
  rivals: [Figure?],
) -> Recount? {
  require all_fit(definition, rivals), figure_of(definition, sent) == own
  spec earned = half_points(definition.better, own, rivals)

  claim if result is some(recount) {
    recount.is_of(definition, sent)
      and half_points(definition.better, recount.figure, rivals) < earned
  }

  claim every top: Top {
    if figure_of(definition, sent.with_top(top)) is some(other)
        and half_points(definition.better, other, rivals) < earned {
      result is some(recount) and recount.is_no_more_than(top)
    }
  }

  // Points are only lost by falling behind a rival that was level, or to the level of one behind.
  prove every other: Figure {
    if half_points(definition.better, other, rivals) < earned {
      any rival in rivals {
        halves_against(definition.better, other, rival)
          < halves_against(definition.better, own, rival)
      }
    }
  }

  worse: Direction = if definition.better is :higher { :lower } else { :higher }
  not_ahead = rivals.filter(it => not beats(definition.better, it, own))

  // No figure falls as far as a missing one.
  nearest = try (try not_ahead.max_by(it => strength(definition, it)))
  goal = if nearest == own { try one_step(definition, own, worse) } else { nearest }
  counts.reaching(definition, sent, worse, goal)
}

// Orders figures from worst to best.
fn strength(definition: Definition, figure: Figure?) -> Int {
  reported = figure else return Int.min_value()
  if definition.better is :higher { reported.units } else { -reported.units }
}
