// The fields of the figures form.
import editing { Draft }
import ../../share/averages { Average }
import ../../share/counts
import ../../share/measure { Definition, Ratio }
import ../../src/reports { OwnReport, Sheet }

pub view SheetFields(report: OwnReport, edit draft: Draft<Sheet>) {
  for i, entry in @draft.entries {
    chosen = report.measures.first_where(it => it.id == entry.measure_id.value()) else continue
    (definition, previous) = (chosen.definition, report.previous.get(chosen.id))
    average = report.averages.get(chosen.id)
    if definition.ratio is some(ratio) {
      <CountFields
        definition={definition}
        ratio={ratio}
        previous={previous}
        average={average}
        top={edit @draft.entries[i].top}
        bottom={edit @draft.entries[i].bottom}
      />
    } else {
      <FigureField
        definition={definition}
        previous={previous}
        average={average}
        typed={edit @draft.entries[i].typed}
      />
    }
  }
  <div>
    <label>
      "Note to your director (optional)" <textarea value={edit @draft.note}></textarea>
    </label>
  </div>
  <p class="muted">
    "A figure that's left blank ranks last. Rivals see none of these until the month is closed."
  </p>
}

view FigureField(
  definition: Definition,
  previous: Text?,
  average: Average?,
  edit typed: Draft<Text>,
) {
  <div class="figure-field">
    <label>
      <Caption definition={definition} previous={previous} average={average}/>
      <span class="input">
        <input
          aria-label={definition.name}
          inputmode={if definition.lowest >= 0 { "decimal" }}
          autocomplete="off"
          value={edit @typed}
        />
        <span class="muted">{definition.unit}</span>
      </span>
    </label>
  </div>
}

view CountFields(
  definition: Definition,
  ratio: Ratio,
  previous: Text?,
  average: Average?,
  edit top: Draft<Text>,
  edit bottom: Draft<Text>,
) {
  <div class="figure-field stack" role="group" aria-label={definition.name}>
    <div class="worked-out">
      <Caption definition={definition} previous={previous} average={average}/>
      <output>{figure_so_far(definition, ratio, @top.text(), @bottom.text())}</output>
    </div>
    <CountField measure={definition.name} name={ratio.top} typed={edit @top}/>
    <CountField measure={definition.name} name={ratio.bottom} typed={edit @bottom}/>
  </div>
}

// Counts that would be refused show no figure. The reason comes when they're sent.
fn figure_so_far(definition: Definition, ratio: Ratio, top: Str, bottom: Str) -> Text {
  (_, figure) = counts.read(definition, ratio, top, bottom) catch _ { return "—" }
  definition.show(figure)
}

view CountField(measure: Str, name: Str, edit typed: Draft<Text>) {
  <div class="count">
    <label>
      <span>{name}</span>
      <input
        aria-label="{measure}: {name}"
        inputmode="numeric"
        autocomplete="off"
        value={edit @typed}
      />
    </label>
  </div>
}

view Caption(definition: Definition, previous: Text?, average: Average?) {
  <span>
    {definition.name}<small>"{definition.better.label} · {definition.limits()}"</small>
    if previous is some(figure) { <small class="previous">"Last time: {figure}"</small> }
    if average is some(found) { <small class="average">{found.words()}</small> }
  </span>
}
