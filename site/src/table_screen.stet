// A closed month's table.
import icons { Icon }
import locale
import router
import time { YearMonth }
import ../../share/month_names { month_title }
import ../../share/standings { Standing, points_in_words }
import ../../src/account
import ../../src/tables
import ./layout { Shell }
import ./month_picker { MonthPicker, NothingClosed }
import ./standings_table { StandingsTable }

view TableScreen(month: YearMonth? = none) at "/table" in Shell {
  live me = await Server.account.me()
  live found = await Server.tables.of_month(month)

  <title>"League table"</title>
  if @found is some(found) {
    <header>
      <hgroup>
        <h1>"League table"</h1><p>"Final standings for {month_title(found.month)}"</p>
      </hgroup>
      <MonthPicker
        shown={found.month}
        months={found.closed_months}
        on.pick={router.push("/table?month={value}")}
      />
    </header>
    <Podium standings={found.standings}/>
    <StandingsTable
      measures={found.measures}
      standings={found.standings}
      closed_month={found.month}
      own_hotel_id={@me.hotel_id}
      places_gained={found.places_gained}
      averages={found.averages}
    />
  } else {
    <NothingClosed/>
  }
}

view Podium(standings: [Standing]) {
  <ol class="podium">
    for number in 1..=3 {
      winners = standings.filter(it => it.place.number == number)
      first = winners.first() else continue
      <li class="medal-{number}">
        <Icon name={if number == 1 { icons.trophy } else { icons.medal }}/>
        <div>
          <strong>{locale.list(winners.map(it => it.name))}</strong>
          <small>"{first.place.words()} · {points_in_words(first.half_points)}"</small>
        </div>
      </li>
    }
  </ol>
}
