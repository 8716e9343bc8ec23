// One hotel's month, which is where its manager starts.
import router
import time { YearMonth }
import ../../share/month_names { month_title }
import ../../share/standings { Standing, show_points }
import ../../src/account
import ../../src/reports
import ../../src/scorecards { Scorecard }
import ./advice_cards { NearestChance, NearestThreat }
import ./due_date { DueDate }
import ./layout { Shell }
import ./measure_races { MeasureRaces }
import ./month_picker { MonthPicker, NothingClosed }
import ./report_status { StatusBadge }
import ./what_if { WhatIf }

view ScorecardScreen(id: Text, month: YearMonth? = none) at "/hotel/{id}" in Shell {
  live me = await Server.account.me()
  live card = await Server.scorecards.of_hotel(id, month)

  if @me.hotel_id == id { <Reminder/> }
  if @card is some(card) {
    <title>{card.standing.name}</title>
    <header>
      <hgroup><h1>{card.standing.name}</h1><p>{card.standing.town}</p></hgroup>
      <MonthPicker
        shown={card.month}
        months={card.months}
        on.pick={router.push("/hotel/{id}?month={value}")}
      />
    </header>
    <Position card={card}/>
    <div class="columns">
      <NearestChance nearest={card.chances.first()} place={card.standing.place}/>
      <NearestThreat nearest={card.threats.first()}/>
    </div>
    <MeasureRaces card={card}/>
    <WhatIf key="{card.month}" contest={card.contest} actual={card.standing}/>
  } else {
    <NothingClosed/>
  }
}

view Reminder() {
  live answer = Server.reports.mine()

  if @answer is some(some(report)) {
    <div class="row reminder">
      <strong>{month_title(report.month)}</strong>
      <StatusBadge status={report.status}/>
      if report.status is none | some(:sent_back) {
        <DueDate due={report.due}/>
        <a class="button primary end" href="/figures">"Enter figures"</a>
      }
    </div>
  }
}

view Position(card: Scorecard) {
  live own = card.standing
  live ahead = card.standings.last_where(it => it.half_points > @own.half_points)
  live behind = card.standings.first_where(it => it.half_points < @own.half_points)

  <dl class="stats position">
    <div>
      <dt>"Place, of {card.standings.size}"</dt>
      <dd>{@own.place.words()}</dd>
      match card.places_gained {
        none => {}
        some(0) => <dd>"No change"</dd>
        some(gained) if gained > 0 => <dd class="success">"Up {gained}"</dd>
        some(gained) => <dd class="danger">"Down {-gained}"</dd>
      }
    </div>
    <div>
      <dt>"Points"</dt>
      <dd>{show_points(@own.half_points)}</dd>
      <dd>"of a possible {card.standings.size * card.contest.measures.size}"</dd>
    </div>
    if @ahead is some(rival) { <Gap label="Points behind" own={@own} rival={rival}/> }
    if @behind is some(rival) { <Gap label="Points ahead" own={@own} rival={rival}/> }
  </dl>
}

view Gap(label: Str, own: Standing, rival: Standing) {
  <div>
    <dt>{label}</dt>
    <dd>{show_points((rival.half_points - own.half_points).abs())}</dd>
    <dd>"{rival.name} is {rival.place.words()}"</dd>
  </div>
}
