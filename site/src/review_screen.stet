// The director's desk for the open month.
import icons { Icon }
import widgets/menus
import ../../share/month_names { month_title }
import ../../src/months
import ../../src/review { Review }
import ./due_date { DueDate, DueDateEditor }
import ./layout { Shell }
import ./opening { Opening }
import ./submissions { Submissions }

view ReviewScreen() at "/review" in Shell {
  live current = await Server.review.current()
  live setup = await Server.months.setup()

  <title>"Review"</title>
  if @current is some(current) { <Desk current={current}/> } else { <Opening setup={@setup}/> }
}

view Desk(current: Review) {
  var is_changing_due = false

  <header>
    <hgroup><h1>{month_title(current.month)}</h1><p><DueDate due={current.due}/></p></hgroup>
    <menus.Menu class="icon" aria-label="Month options">
      view label() { <Icon name={icons.ellipsis}/> }
      <menus.MenuItem on.click={@is_changing_due = true}>"Change the due date"</menus.MenuItem>
    </menus.Menu>
  </header>
  <Tally current={current}/>
  <Submissions current={current}/>
  if @is_changing_due {
    <DueDateEditor month={current.month} due={current.due} on.close={@is_changing_due = false}/>
  }
}

view Tally(current: Review) {
  live statuses = current.hotels.map(it => it.submission?.status)

  <dl class="stats">
    <div>
      <dt>"Approved"</dt><dd>"{@statuses.count(it => it == :approved)} of {@statuses.size}"</dd>
    </div>
    <div><dt>"Waiting for you"</dt><dd>"{@statuses.count(it => it == :waiting)}"</dd></div>
    <div><dt>"Sent back"</dt><dd>"{@statuses.count(it => it == :sent_back)}"</dd></div>
    <div><dt>"Not sent"</dt><dd>"{@statuses.count(it => it is none)}"</dd></div>
  </dl>
}
