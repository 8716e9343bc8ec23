// The dialogs in which a director adds a measure, or edits one.
import editing { Draft }
import widgets/dialog
import ../../share/measure { Definition, Direction, Measure, Multiplier, Precision, Ratio }
import ../../src/measures
import ./layout { Field }

pub view NewMeasure(on.close) {
  var draft = Draft<Definition>.blank()

  <dialog.Dialog aria-label="New measure" on.close={on.close()}>
    <form
      edits={edit @draft}
      key={1}
      on.submit={
        _ = await Server.measures.add(form)
        on.close()
      }
    >
      <h2>"New measure"</h2>
      <MeasureFields definition={edit @draft} on.cancel={on.close()}/>
    </form>
  </dialog.Dialog>
}

pub view MeasureEditor(chosen: Measure, on.close) {
  var draft = Draft.of(chosen.definition)

  <dialog.Dialog aria-label="Edit measure" on.close={on.close()}>
    <form
      edits={edit @draft}
      key={chosen.id}
      on.submit={
        await Server.measures.update(chosen.id, form)
        on.close()
      }
    >
      <hgroup>
        <h2>"Edit measure"</h2>
        <p>
          "With a new name, direction, unit or name for a count, the open month's figures for it will need approving again."
        </p>
      </hgroup>
      <MeasureFields definition={edit @draft} on.cancel={on.close()}/>
    </form>
  </dialog.Dialog>
}

view MeasureFields(edit definition: Draft<Definition>, on.cancel) {
  <Field label="Name" value={edit @definition.name} required autofocus/>
  <label>
    "Direction"
    <select value={edit @definition.better}>
      for direction in Direction.all {
        <option value={direction.name}>{direction.label}</option>
      }
    </select>
  </label>
  <div class="field-pair">
    <Field label="Unit (optional)" value={edit @definition.unit} placeholder="%, £, min"/>
    <label>
      "Precision"
      <select value={edit @definition.precision}>
        for precision in Precision.all {
          <option value={precision.name}>{precision.label}</option>
        }
      </select>
    </label>
    <Field label="Lowest possible" value={edit @definition.lowest} required/>
    <Field label="Highest possible" value={edit @definition.highest} required/>
  </div>
  <p class="muted">"The range catches typing mistakes, and nobody is told to aim beyond it."</p>
  <label>
    <input type="checkbox" checked={edit @definition.ratio}/> "Work it out from two counts"
  </label>
  if @definition.ratio.is_on() {
    <div class="field-pair">
      <Field
        label="Top count"
        value={edit @definition.ratio.top}
        placeholder="complaints"
        required
      />
      <Field
        label="Bottom count"
        value={edit @definition.ratio.bottom}
        placeholder="stays"
        required
      />
    </div>
    <label>
      "Multiplier"
      <select value={edit @definition.ratio.multiplier}>
        for multiplier in Multiplier.all {
          <option value={multiplier.name}>{multiplier.factor.with_commas()}</option>
        }
      </select>
    </label>
    <p class="muted">
      "The figure is the top count times the multiplier, divided by the bottom count."
    </p>
  }
  <footer>
    <button type="button" on.click={on.cancel()}>"Cancel"</button>
    <button class="primary">"Save"</button>
  </footer>
}
