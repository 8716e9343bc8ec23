// The director's desk for the open month.
import ../../share/month_names { month_title }
import ../../src/months
import ../../src/review { Review }
import ./due_date { DueDate }
import ./layout { Shell }
import ./month_buttons { MonthButtons, obstacle_to_closing }
import ./opening { Opening }
import ./submissions { Submissions }

view ReviewScreen() at "/review" in Shell {
  live current = await Server.review.current()
  live setup = await Server.months.setup()

  <title>"Review"</title>
  if @current is some(current) { <Desk current={current}/> } else { <Opening setup={@setup}/> }
}

view Desk(current: Review) {
  <header>
    <hgroup>
      <h1>{month_title(current.month)}</h1>
      <p><DueDate due={current.due}/> " {obstacle_to_closing(current) else ""}"</p>
    </hgroup>
    <MonthButtons current={current}/>
  </header>
  <Tally current={current}/>
  <Submissions current={current}/>
}

view Tally(current: Review) {
  live statuses = current.hotels.map(it => it.submission?.status)

  <dl class="stats">
    <div>
      <dt>"Approved"</dt><dd>"{@statuses.count(it => it == :approved)} of {@statuses.size}"</dd>
    </div>
    <div><dt>"Waiting for you"</dt><dd>"{@statuses.count(it => it == :waiting)}"</dd></div>
    <div><dt>"Sent back"</dt><dd>"{@statuses.count(it => it == :sent_back)}"</dd></div>
    <div><dt>"Not sent"</dt><dd>"{@statuses.count(it => it is none)}"</dd></div>
  </dl>
}
