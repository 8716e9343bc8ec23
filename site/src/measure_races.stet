// Each measure as a race, with the next rival in front and the next behind.
import ../../share/measure { Figure, Measure }
import ../../share/standings { Contest, Score, points_in_words, show_points }
import ../../src/scorecards { Scorecard }
import ./advice_words { describe_chance, describe_threat }

pub view MeasureRaces(card: Scorecard) {
  <section>
    <hgroup>
      <h2>"Measure by measure"</h2>
      <p>"Each dot is a hotel, from worst to best. The large one is {card.standing.name}."</p>
    </hgroup>
    <ul class="races">
      for i, chosen in card.contest.measures {
        score = card.standing.scores.get(i) else continue
        <Race card={card} chosen={chosen} score={score}/>
      }
    </ul>
  </section>
}

view Race(card: Scorecard, chosen: Measure, score: Score) {
  live counts = card.contest.entrant(card.standing.id)?.counts.get(chosen.id)

  <li>
    <div class="result">
      <h3>{chosen.definition.name}</h3>
      <p>
        <strong>{score.figure.map(it => chosen.definition.show(it)) else "Missing"}</strong>
        <span class="muted">" {score.place.words()} · {points_in_words(score.half_points)}"</span>
      </p>
      if @counts is some(counts) { <small class="counts muted">{counts.words()}</small> }
    </div>
    <Track contest={card.contest} chosen={chosen} hotel_id={card.standing.id}/>
    <div class="margins">
      if card.chances.first_where(it => it.measure.id == chosen.id) is some(chance) {
        <p>
          <b class="success">"+{show_points(chance.half_points_gained)} "</b>
          {describe_chance(chance)}
        </p>
      }
      if card.threats.first_where(it => it.measure.id == chosen.id) is some(threat) {
        <p>
          <b class="danger">"−{show_points(threat.half_points_at_risk)} "</b>
          {describe_threat(threat)}
        </p>
      }
    </div>
  </li>
}

view Track(contest: Contest, chosen: Measure, hotel_id: Str) {
  live definition = chosen.definition
  live rising = contest.entrants.filter_map(it => it.figure(chosen)).sorted()
  live worst_first = if @definition.better is :higher { @rising } else { @rising.reversed() }

  <div>
    if @worst_first.first() is some(worst) and @worst_first.last() is some(best) {
      <div class="track">
        for hotel in contest.entrants {
          figure = hotel.figure(chosen) else continue
          label = "{hotel.name}: {@definition.show(figure)}"
          <span
            class="dot"
            class.own={hotel.id == hotel_id}
            style.inset-inline-start="{percent_along(figure, worst, best)}%"
            role="img"
            aria-label={label}
            data-tip={label}
          ></span>
        }
      </div>
      <div class="ends">
        <small>{@definition.show(worst)}</small><small>{@definition.show(best)}</small>
      </div>
    }
  </div>
}

fn percent_along(figure: Figure, worst: Figure, best: Figure) -> Int {
  if worst == best {
    50
  } else {
    (figure.units - worst.units) * 100 / (best.units - worst.units)
  }
}
