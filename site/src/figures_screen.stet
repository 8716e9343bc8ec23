// Where a manager enters their hotel's figures for the open month.
import calls { Edit }
import editing { Draft }
import form_state
import icons { Icon }
import widgets/toasts
import ../../share/averages { Average }
import ../../share/counts
import ../../share/measure { Definition, Ratio }
import ../../share/month_names { month_title }
import ../../src/reports { OwnReport, Sheet }
import ./due_date { DueDate }
import ./layout { Shell }
import ./report_status { StatusBadge }
import ./unsent_typing { unsent_typing }

view FiguresScreen() at "/figures" in Shell {
  live report = await Server.reports.mine()

  <title>"Your figures"</title>
  if @report is some(report) {
    <div class="stack report">
      <header>
        <hgroup>
          <h1>"{report.hotel_name}, {month_title(report.month)}"</h1>
          <p class="row"><StatusBadge status={report.status}/><DueDate due={report.due}/></p>
        </hgroup>
      </header>
      <Progress report={report}/>
      <FiguresForm key="{report.hotel_id} {report.month}" report={report}/>
    </div>
  } else {
    <div class="empty">
      <Icon name={icons.calendar_clock}/>
      <h1>"No month is open"</h1>
      <p>"You can enter figures once your director opens the next one."</p>
    </div>
  }
}

view Progress(report: OwnReport) {
  match report.status {
    none => {}
    some(:waiting) => <p class="alert">
      "Your director has these figures. You can still correct them."
    </p>
    some(:approved) => <p class="alert success">
      "These figures will count. If you change anything, they'll need approving again."
    </p>
    some(:sent_back) => <p class="alert danger">
      "Your director sent these back: “{report.reply}”"
    </p>
  }
}

view FiguresForm(report: OwnReport) {
  var draft = Draft.of(report.sheet)
  live typing = unsent_typing("figures {report.hotel_id} {report.month}", report.measures)
  var has_server_objected = false

  // The server may know of a change first, and one refusal is enough. The handler that's refused
  // still has the old measures, while a task gets the new ones.
  task count_objection {
    run while @has_server_objected

    _ = @typing.take_change()
    @has_server_objected = false
  }

  // A draft keeps a row that was typed in, even once its measure is removed, and asks whether to
  // keep it. But that row can't be sent. Until typing begins, a draft drops such rows by itself.
  task drop_removed_rows {
    restart on report.measures

    if form_state.is_dirty("figures") {
      @draft.entries.retain(entry => report.measures.any(it => it.id == entry.measure_id.value()))
    }
  }

  fn send(have_measures_changed: Bool, change: Edit<Sheet>) {
    if have_measures_changed {
      // The page drops the rest of a double press only if it led to a mutation, so this makes one
      // that can't be saved.
      blank = Sheet { entries: [], note: "" }
      await Server.reports.send(report.hotel_id, report.month, Edit.of(blank, blank)) catch _ {}
      fail calls.invalid(
        "The measures have changed since you began typing. Check your figures, and send them again."
      )
    }

    await Server.reports.send(report.hotel_id, report.month, change) catch refusal {
      if refusal.code == "changed_elsewhere" { @has_server_objected = true }
      fail refusal
    }

    @typing.forget()
    toasts.show("Your figures have been sent.", kind: :success)
  }

  <form
    id="figures"
    class="card"
    edits={edit @draft}
    key={@typing.form_key}
    on.input={@typing.note_keystroke()}
    on.submit={
      // Reading `form` stops the press if this form saw the change, and that's the one refusal. It
      // also stops at a note that's too long, which says nothing about the measures.
      have_measures_changed = @draft.value() is not none and @typing.take_change()
      await send(have_measures_changed, form)
    }
  >
    for i, entry in @draft.entries {
      chosen = report.measures.first_where(it => it.id == entry.measure_id.value()) else continue
      (definition, previous) = (chosen.definition, report.previous.get(chosen.id))
      average = report.averages.get(chosen.id)
      if definition.ratio is some(ratio) {
        <CountFields
          definition={definition}
          ratio={ratio}
          previous={previous}
          average={average}
          top={edit @draft.entries[i].top}
          bottom={edit @draft.entries[i].bottom}
        />
      } else {
        <FigureField
          definition={definition}
          previous={previous}
          average={average}
          typed={edit @draft.entries[i].typed}
        />
      }
    }
    <div>
      <label>
        "Note to your director (optional)" <textarea value={edit @draft.note}></textarea>
      </label>
    </div>
    <p class="muted">
      "A figure that's left blank ranks last. Rivals see none of these until the month is closed."
    </p>
    <footer><button class="primary"><Icon name={icons.send}/>"Send for approval"</button></footer>
  </form>
}

view FigureField(
  definition: Definition,
  previous: Text?,
  average: Average?,
  edit typed: Draft<Text>,
) {
  <div class="figure-field">
    <label>
      <Caption definition={definition} previous={previous} average={average}/>
      <span class="input">
        <input
          aria-label={definition.name}
          inputmode={if definition.lowest >= 0 { "decimal" }}
          autocomplete="off"
          value={edit @typed}
        />
        <span class="muted">{definition.unit}</span>
      </span>
    </label>
  </div>
}

view CountFields(
  definition: Definition,
  ratio: Ratio,
  previous: Text?,
  average: Average?,
  edit top: Draft<Text>,
  edit bottom: Draft<Text>,
) {
  <div class="figure-field stack" role="group" aria-label={definition.name}>
    <div class="worked-out">
      <Caption definition={definition} previous={previous} average={average}/>
      <output>{figure_so_far(definition, ratio, @top.text(), @bottom.text())}</output>
    </div>
    <CountField measure={definition.name} name={ratio.top} typed={edit @top}/>
    <CountField measure={definition.name} name={ratio.bottom} typed={edit @bottom}/>
  </div>
}

// Counts that would be refused show no figure. The reason comes when they're sent.
fn figure_so_far(definition: Definition, ratio: Ratio, top: Str, bottom: Str) -> Text {
  (_, figure) = counts.read(definition, ratio, top, bottom) catch _ { return "—" }
  definition.show(figure)
}

view CountField(measure: Str, name: Str, edit typed: Draft<Text>) {
  <div class="count">
    <label>
      <span>{name}</span>
      <input
        aria-label="{measure}: {name}"
        inputmode="numeric"
        autocomplete="off"
        value={edit @typed}
      />
    </label>
  </div>
}

view Caption(definition: Definition, previous: Text?, average: Average?) {
  <span>
    {definition.name}<small>"{definition.better.label} · {definition.limits()}"</small>
    if previous is some(figure) { <small class="previous">"Last time: {figure}"</small> }
    if average is some(found) { <small class="average">{found.words()}</small> }
  </span>
}
