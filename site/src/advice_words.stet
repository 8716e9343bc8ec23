// A chance or a threat, in words.
import locale
import ../../share/advice { Chance, Threat, gap }
import ../../share/counts { Recount }
import ../../share/margins
import ../../share/measure { Definition }

// As in "0.5 more passes Bridge".
pub fn describe_chance(chance: Chance) -> Text {
  var outcomes = List<Text>()
  if not chance.passed.is_empty() { outcomes.push("passes {locale.list(chance.passed)}") }
  if not chance.drawn_level_with.is_empty() {
    outcomes.push("draws level with {locale.list(chance.drawn_level_with)}")
  }

  "{effort(chance)} {outcomes.join(", and ")}"
}

// As in "complaints: 1 fewer, 7 instead of 8".
fn describe_recount(definition: Definition, recount: Recount) -> Text {
  Recount { from, to, .. } = recount
  change = "{(to - from).abs().with_commas()} {if to > from { "more" } else { "fewer" }}"
  "{top_name(definition)}: {change}, {to.with_commas()} instead of {from.with_commas()}"
}

// As in "complaints up 1, from 11 to 12".
fn describe_slip(definition: Definition, slip: Recount) -> Text {
  Recount { from, to, .. } = slip
  change = "{if to > from { "up" } else { "down" }} {(to - from).abs().with_commas()}"
  "{top_name(definition)} {change}, from {from.with_commas()} to {to.with_commas()}"
}

fn top_name(definition: Definition) -> Text {
  definition.ratio?.top else panic("only a measure that's worked out has counts")
}

// Any figure passes a rival that has none, but only one figure draws level with a rival.
pub fn describe_target(chance: Chance) -> Text {
  definition = chance.measure.definition
  if chance.target == margins.worst_reportable(definition) and chance.drawn_level_with.is_empty() {
    "any figure"
  } else {
    definition.show(chance.target)
  }
}

fn effort(chance: Chance) -> Text {
  definition = chance.measure.definition
  if chance.recount is some(recount) {
    return "{describe_recount(definition, recount)}. That gives {definition.show(chance.target)}, which"
  }

  own = chance.own else return "Reporting {describe_target(chance)}"
  "{definition.show_gap(gap(own, chance.target))} {if definition.better is :higher { "more" } else { "less" }}"
}

// As in "Castle is 0.1 behind".
pub fn describe_threat(threat: Threat) -> Text {
  distance = threat.measure.definition.show_gap(gap(threat.own, threat.chasing))
  position = if threat.chasing == threat.own { "already level" } else { "{distance} behind" }
  chase =
    "{locale.list(threat.rivals)} {if threat.rivals.size == 1 { "is" } else { "are" }} {position}"
  slip = threat.slip else return chase
  "{chase}. This would have cost points: {describe_slip(threat.measure.definition, slip)}"
}
