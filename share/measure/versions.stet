// Compares two versions of a measure, since a director can edit one at any time.
part of measure

// How a figure comes from its counts.
pub data Formula { multiplier: Multiplier, precision: Precision }

// Returns none if the figure is typed.
pub fn Definition.formula(self) -> Formula? {
  @ratio.map(it => Formula { multiplier: it.multiplier, precision: @precision })
}

// What a figure stands for. A measure's range only says which figures can be entered, and so does a
// typed one's precision, which is none here.
pub data Meaning { name: Text, unit: Text, better: Direction, ratio: Ratio?, precision: Precision? }

pub fn Definition.meaning(self) -> Meaning {
  precision = @ratio.map(_ => @precision)
  Meaning { name: @name, unit: @unit, better: @better, ratio: @ratio, precision }
}

// Whether `later` is a version of this measure that its figures can be shown beside, as last
// time's.
pub fn Measure.carries_over_to(self, later: Measure) -> Bool {
  if @id != later.id { return false }
  (then, now) = (@definition, later.definition)
  if (then.name, then.unit, then.better) != (now.name, now.unit, now.better) { return false }
  if then.ratio is not none and now.ratio is not none { return then.ratio == now.ratio }

  // A typed version has no ratio to compare, though one may have been edited in between.
  @ratio_edits == later.ratio_edits
}

// ## How a Meaning is written

// Replies have this shape, and so does what a tab stores about its unsent typing. With any other,
// that typing would be taken for another measure's after an upgrade.
pub data WrittenMeaning {
  name: Text,
  unit: Text,
  better: Direction,
  ratio: Ratio?,
  formula: Formula?,
}

pub Formula is Json
pub WrittenMeaning is Json

pub Meaning is StandIn {
  fn stand_in(self) -> WrittenMeaning {
    formula = match (@ratio, @precision) {
      (some(ratio), some(precision)) => some(Formula { multiplier: ratio.multiplier, precision })
      else => none
    }

    WrittenMeaning { name: @name, unit: @unit, better: @better, ratio: @ratio, formula }
  }

  fn from_stand_in(take written: WrittenMeaning) -> Meaning? {
    WrittenMeaning { name, unit, better, ratio, formula } = take written
    if ratio?.multiplier != formula?.multiplier { return none }
    Meaning { name, unit, better, ratio, precision: formula?.precision }
  }
}
