// The director's desk for the open month.
import widgets/tabs
import ../../share/month_names { month_title }
import ../../src/months
import ../../src/review { Review }
import ./due_date { DueDate }
import ./layout { Shell }
import ./month_buttons { MonthButtons, obstacle_to_closing }
import ./opening { Opening }
import ./standings_table { StandingsTable }
import ./submissions { Submissions }

view ReviewScreen() at "/review" in Shell {
  live current = await Server.review.current()
  live setup = await Server.months.setup()

  <title>"Review"</title>
  if @current is some(current) { <Desk current={current}/> } else { <Opening setup={@setup}/> }
}

table Part    | label: Str {
  figures     | "Figures"
  provisional | "Provisional table"
}

view Desk(current: Review) {
  var part = Part.figures

  <header>
    <hgroup>
      <h1>{month_title(current.month)}</h1>
      <p><DueDate due={current.due}/> " {obstacle_to_closing(current) else ""}"</p>
    </hgroup>
    <MonthButtons current={current}/>
  </header>
  <Tally current={current}/>
  <tabs.Tabs
    id="desk"
    aria-label="Review"
    items={Part.all}
    selected={@part}
    on.select={@part = value}
  >
    view label(choice) { {choice.label} }
  </tabs.Tabs>
  <tabs.Panel id="desk">
    match @part {
      :figures => {
        <LeagueAverages current={current}/>
        <Submissions current={current}/>
      }
      :provisional => <ProvisionalTable current={current}/>
    }
  </tabs.Panel>
}

view LeagueAverages(current: Review) {
  if not current.averages.is_empty() {
    <dl class="averages">
      for chosen in current.measures {
        average = current.averages.get(chosen.id) else continue
        <div><dt>{chosen.definition.name}</dt><dd class="average">{average.words()}</dd></div>
      }
    </dl>
  }
}

view ProvisionalTable(current: Review) {
  <p class="muted">"This counts the figures that are approved so far. Managers can't see it."</p>
  <StandingsTable measures={current.measures} standings={current.contest.standings()}/>
}

view Tally(current: Review) {
  live statuses = current.hotels.map(it => it.submission?.status)

  <dl class="stats">
    <div>
      <dt>"Approved"</dt><dd>"{@statuses.count(it => it == :approved)} of {@statuses.size}"</dd>
    </div>
    <div><dt>"Waiting for you"</dt><dd>"{@statuses.count(it => it == :waiting)}"</dd></div>
    <div><dt>"Sent back"</dt><dd>"{@statuses.count(it => it == :sent_back)}"</dd></div>
    <div><dt>"Not sent"</dt><dd>"{@statuses.count(it => it is none)}"</dd></div>
  </dl>
}
