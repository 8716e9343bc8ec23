// The two things that a manager most needs to know.
import icons { Icon }
import ../../share/advice { Chance, Threat }
import ../../share/standings { Place, points_in_words }
import ./advice_words { describe_chance, describe_target, describe_threat }

pub view NearestChance(nearest: Chance?, place: Place) {
  <article class="advice chance">
    <h2><Icon name={icons.target}/>"Nearest point to gain"</h2>
    if nearest is some(chance) {
      definition = chance.measure.definition
      <h3>{definition.name}</h3>
      <p class="figures">
        "{chance.own.map(it => definition.show(it)) else "Missing"} → "
        <b>{describe_target(chance)}</b>
      </p>
      <p>"{describe_chance(chance)}."</p>
      <p class="stake">
        "Worth {points_in_words(chance.half_points_gained)}"
        if chance.new_place != place { ", and {chance.new_place.words()} place overall" }
      </p>
    } else {
      <h3>"Nothing left to gain"</h3>
      <p>"No improvement would earn another point."</p>
    }
  </article>
}

pub view NearestThreat(nearest: Threat?) {
  <article class="advice threat">
    <h2><Icon name={icons.shield_alert}/>"Closest to being caught"</h2>
    if nearest is some(threat) {
      definition = threat.measure.definition
      <h3>{definition.name}</h3>
      <p class="figures">
        {definition.show(threat.own)} <small>" vs "</small> <b>{definition.show(threat.chasing)}</b>
      </p>
      <p>"{describe_threat(threat)}."</p>
      <p class="stake">"{points_in_words(threat.half_points_at_risk)} at risk"</p>
    } else {
      <h3>"No lead to defend"</h3>
      <p>"No rival reported a worse figure on any measure."</p>
    }
  </article>
}
