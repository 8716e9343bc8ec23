// Sliders that replay a closed month with other figures for one hotel. Nothing here is saved.
import ../../share/counts { Counts, CountsByMeasure, Top, figure_of }
import ../../share/margins
import ../../share/measure { Amount, Figure, Figures, Measure }
import ../../share/standings { Contest, Standing, points_in_words, show_points }

pub view WhatIf(contest: Contest, actual: Standing) {
  var tried: Figures = Map()
  var tried_counts: CountsByMeasure = Map()
  live sent_counts = contest.entrant(actual.id)?.counts else Map()
  live imagined = replay(contest, actual.id, @tried)

  fn try_counts(chosen: Measure, slid: Counts) {
    @tried[chosen.id] =
      figure_of(chosen.definition, slid) else panic("a slider only has counts that fit")
    @tried_counts[chosen.id] = slid
  }

  fn reset() {
    @tried = Map()
    @tried_counts = Map()
  }

  <section>
    <header>
      <hgroup>
        <h2>"What if?"</h2>
        <p>"Slide to the right to improve a figure, and see how the month would have ended."</p>
      </hgroup>
      <button class="ghost" disabled={@tried.is_empty()} on.click={reset()}>"Reset"</button>
    </header>
    <div class="what-if">
      <div class="sliders">
        for i, chosen in contest.measures {
          score = @imagined.scores.get(i) else continue
          if @sent_counts.get(chosen.id) is some(sent) and score.figure is some(figure) {
            <CountSlider
              contest={contest}
              chosen={chosen}
              now={@tried_counts.get(chosen.id) else sent}
              figure={figure}
              on.slide={try_counts(chosen, value)}
            />
          } else if chosen.definition.has_reportable_figure() {
            <Slider
              contest={contest}
              chosen={chosen}
              figure={score.figure}
              on.slide={@tried[chosen.id] = value}
            />
          }
        }
      </div>
      <Outcome imagined={@imagined} gained={@imagined.half_points - actual.half_points}/>
    </div>
  </section>
}

fn replay(take contest: Contest, hotel_id: Str, tried: Figures) -> Standing {
  for measure_id, figure in tried { contest = contest.with_figure(hotel_id, measure_id, figure) }
  contest.standing_of(hotel_id)
}

view Slider(contest: Contest, chosen: Measure, figure: Figure?, on.slide: Figure) {
  live definition = chosen.definition
  live ends = slider_ends(contest, chosen)
  live shown = figure.map(it => @definition.show(it)) else "Missing"
  live hundredths =
    (figure else margins.worst_reportable(@definition)).units.clamp(@ends.0, @ends.1)

  <div class="slider">
    <span>{@definition.name}</span>
    <input
      type="range"
      class.reversed={@definition.better is :lower}
      aria-label={@definition.name}
      aria-valuetext={@shown}
      min={@ends.0}
      max={@ends.1}
      step={@definition.precision.step}
      value={@hundredths}
      on.input={if Figure.of(Amount.units(value)) is some(slid) { on.slide(slid) }}
    />
    <strong>{@shown}</strong>
  </div>
}

view CountSlider(contest: Contest, chosen: Measure, now: Counts, figure: Figure, on.slide: Counts) {
  live definition = chosen.definition
  live figure_ends = slider_ends(contest, chosen)
  live ends = counts.tops_covering(@definition, now.bottom, @figure_ends.0, @figure_ends.1)
  live counted = @definition.ratio.map(it => "{it.top}: {now.words()}")
    else panic("only a measure that's worked out has counts")

  <div class="slider">
    <span>{@definition.name}<small class="muted">{@counted}</small></span>
    <input
      type="range"
      class.reversed={@definition.better is :lower}
      aria-label={@definition.name}
      aria-valuetext="{@definition.show(figure)}, from {@counted}"
      min={@ends.0}
      max={@ends.1}
      step="1"
      value={Int(now.top)}
      on.input={if Top.of(value) is some(slid) { on.slide(now.with_top(slid)) }}
    />
    <strong>{@definition.show(figure)}</strong>
  </div>
}

// A slider reaches a little beyond the month's figures, and not over the measure's whole range,
// which could be too long to steer. Its ends are in hundredths.
fn slider_ends(contest: Contest, chosen: Measure) -> (Int, Int) {
  definition = chosen.definition
  (lowest, highest, step) =
    (definition.lowest_reportable().units, definition.highest.units, definition.precision.step)
  reported = contest.entrants.filter_map(it => it.figure(chosen)?.units)
  (low, high) = (reported.min() else lowest, reported.max() else highest)
  margin = step * (5 + (high - low) / step / 10)
  (max(lowest, low - margin), min(highest, high + margin))
}

view Outcome(imagined: Standing, gained: Int) {
  <div class="outcome" role="status">
    <strong>{imagined.place.words()}</strong>
    <span>{points_in_words(imagined.half_points)}</span>
    if gained > 0 {
      <span class="success">"{show_points(gained)} more"</span>
    } else if gained < 0 {
      <span class="danger">"{show_points(-gained)} fewer"</span>
    } else {
      <span class="muted">"Just as it scored"</span>
    }
  </div>
}
