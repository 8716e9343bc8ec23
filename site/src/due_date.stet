// The day by which a month's figures are due. It's a reminder, and late figures are still accepted.
import editing { Draft }
import locale
import time { Date, YearMonth }
import widgets/dialog
import ../../src/months
import ./layout { Field }

pub fn today() -> Date { locale.local_date(Clock.now()) else time.date(Clock.now()) }

pub view DueDate(due: Date) {
  var day = today()

  task follow_the_calendar {
    loop {
      await sleep(10m)
      @day = today()
    }
  }

  <span class.warning={due < @day}>
    "Figures {if due < @day { "were" } else { "are" }} due by {locale.date(due)}."
  </span>
}

pub view DueDateEditor(month: YearMonth, due: Date, on.close) {
  var draft = Draft.of(due)

  <dialog.Dialog aria-label="Due date" on.close={on.close()}>
    <form
      edits={edit @draft}
      key="{month}"
      on.submit={
        await Server.months.set_due(month, form)
        on.close()
      }
    >
      <h2>"Due date"</h2>
      <Field label="Figures due by" type="date" value={edit @draft} required/>
      <footer>
        <button type="button" on.click={on.close()}>"Cancel"</button>
        <button class="primary">"Save"</button>
      </footer>
    </form>
  </dialog.Dialog>
}
