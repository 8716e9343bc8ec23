// Where the director chooses what hotels are ranked on.
import calls
import icons { Icon }
import extra/sortable { Sortable }
import widgets/dialog
import ../../share/measure { Measure }
import ../../share/suggestions
import ../../src/measures
import ./layout { Shell }
import ./measure_forms { MeasureEditor, NewMeasure }

view MeasuresScreen() at "/measures" in Shell {
  live saved = await Server.measures.list()
  live shown =
    with_moves(@saved, Server.measures.move.pending.map(it => (it.args.id, it.args.before_id)))
  live unused =
    suggestions.all.filter(it => not @saved.any(chosen => chosen.definition.name == it.name))
  var is_adding = false
  var editing_id: Text? = none

  <title>"Measures"</title>
  <header>
    <hgroup>
      <h1>"Measures"</h1>
      <p>
        "Each hands out the same points. Changes apply to the open month, and never to a closed one."
      </p>
    </hgroup>
    <button class="primary" on.click={@is_adding = true}>
      <Icon name={icons.plus}/>"Add a measure"
    </button>
  </header>
  if @shown.is_empty() {
    <p class="empty">"There are no measures yet. Add your own, or start from a suggestion."</p>
  } else {
    <Sortable
      items={@shown}
      id={it => it.id}
      name={it => it.definition.name}
      label="Measures"
      by_handle_only
      on.move={Server.measures.move(value.id, value.before)}
    >
      view row(chosen) {
        <MeasureRow chosen={chosen} on.open={@editing_id = chosen.id}/>
      }
    </Sortable>
  }
  if not @unused.is_empty() {
    <section>
      <h2>"Suggestions"</h2>
      <div class="row">
        for definition in @unused key definition.name {
          <button
            aria-label="Add {definition.name}"
            on.click={_ = await Server.measures.add(definition)}
          >
            <Icon name={icons.plus}/>{definition.name}
          </button>
        }
      </div>
    </section>
  }
  if @is_adding { <NewMeasure on.close={@is_adding = false}/> }
  if @saved.first_where(it => it.id == @editing_id) is some(chosen) {
    <MeasureEditor chosen={chosen} on.close={@editing_id = none}/>
  }
}

// A row stays where it was dropped while the move is being saved.
fn with_moves(take list: List<Measure>, moves: [(Text, Text?)]) -> List<Measure> {
  for (id, before_id) in moves {
    moved = list.remove(list.find_where(it => it.id == id) else continue)
    at = list.find_where(it => it.id == before_id) else list.size
    list.insert(at, moved)
  }

  list
}

view MeasureRow(chosen: Measure, on.open) {
  live definition = chosen.definition
  live decision = calls.deciding_on(@definition)

  fn remove() {
    detail =
      "Figures that were sent for it in the open month will no longer count. Closed months keep it."
    if await dialog.confirm(
      "Remove {@definition.name}?",
      detail: detail,
      accept: "Remove it",
      is_destructive: true,
    ) {
      await Server.measures.remove(chosen.id, @decision.seen)
    }
  }

  <div class="row measure-row">
    <div>
      <strong>{@definition.name}</strong><small class="muted">{@definition.limits()}</small>
      if @definition.ratio is some(ratio) { <small class="muted">{ratio.words()}</small> }
    </div>
    <span
      class="badge end"
      class.hue-1={@definition.better is :higher}
      class.hue-3={@definition.better is :lower}
    >
      <Icon name={if @definition.better is :higher { icons.arrow_up } else { icons.arrow_down }}/>
      {@definition.better.label}
    </span>
    <div class="row-buttons">
      <button class="ghost small" aria-label="Edit {@definition.name}" on.click={on.open()}>
        "Edit"
      </button>
      <button class="ghost small" aria-label="Remove {@definition.name}" on.click={await remove()}>
        "Remove"
      </button>
    </div>
  </div>
}
