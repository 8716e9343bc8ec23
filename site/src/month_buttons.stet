// What a director can do to the open month as a whole.
import calls
import icons { Icon }
import locale
import router
import time { Date }
import widgets/dialog
import widgets/menus
import ../../share/month_names { month_name, month_title }
import ../../share/names { alphabetical }
import ../../share/standings { too_few_hotels }
import ../../src/closing { Publication }
import ../../src/review { HotelInReview, Review }
import ./due_date { DueDateEditor, today }

pub view MonthButtons(current: Review) {
  live publishing =
    calls.deciding_on(Publication { month: current.month, contest: current.contest })
  live canceling = calls.deciding_on(current)
  live title = month_title(current.month)
  var is_changing_due = false

  fn close() {
    detail = closing_warning(current, today())
    if await dialog.confirm("Close {@title}?", detail: detail, accept: "Close and publish") {
      month = current.month
      await Server.closing.close(@publishing.seen)
      router.push("/table?month={month}")
    }
  }

  action cancel() {
    skip if running

    detail = "Any figures that have been sent for it will be deleted."
    if await dialog.confirm(
      "Cancel {@title}?",
      detail: detail,
      accept: "Throw it away",
      decline: "Keep it",
      is_destructive: true,
    ) {
      await Server.closing.cancel(@canceling.seen)
    }
  }

  <div class="row">
    <button
      class="primary"
      disabled={obstacle_to_closing(current) is not none}
      on.click={await close()}
    >
      <Icon name={icons.flag}/>"Close {month_name(current.month)}"
    </button>
    <menus.Menu class="icon" aria-label="Month options">
      view label() { <Icon name={icons.ellipsis}/> }
      <menus.MenuItem on.click={@is_changing_due = true}>"Change the due date"</menus.MenuItem>
      <menus.MenuItem on.click={cancel()}>"Cancel this month"</menus.MenuItem>
    </menus.Menu>
  </div>
  if @is_changing_due {
    <DueDateEditor month={current.month} due={current.due} on.close={@is_changing_due = false}/>
  }
}

pub fn obstacle_to_closing(current: Review) -> Text? {
  if current.hotels.size < 2 { return too_few_hotels }
  statuses = current.hotels.filter_map(it => it.submission?.status)
  if statuses.has(:waiting) {
    return "To close the month, approve or send back the figures that are waiting."
  }

  if not statuses.has(:approved) {
    return "You can close the month once you've approved some figures."
  }

  none
}

fn closing_warning(current: Review, day: Date) -> Text {
  var warning = "Every manager will see the approved figures and the table. This can't be undone."
  if day <= current.month.last_day() { warning += " {month_name(current.month)} isn't over yet." }
  short = current.hotels
    .filter(it => not is_complete(current, it))
    .map(it => it.name)
    .sorted_by(it => alphabetical(it))
  if not short.is_empty() {
    warning += " {locale.list(short)} will rank last where a figure is missing."
  }

  warning
}

fn is_complete(current: Review, hotel: HotelInReview) -> Bool {
  hotel.submission is some(sent)
    and sent.status is :approved
    and current.measures.all(it => sent.figures.has(it.id))
}
