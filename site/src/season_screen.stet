// The year's running table.
import router
import extra/data_table
import ../../share/month_names { month_name }
import ../../share/standings { show_points }
import ../../src/account
import ../../src/seasons { Finish, Season }
import ./layout { Shell }
import ./month_picker { NothingClosed }
import ./standings_table { PlaceMark }

view SeasonScreen(year: Int? = none) at "/season" in Shell {
  live me = await Server.account.me()
  live season = await Server.seasons.of_year(year)

  <title>"Season"</title>
  if @season is some(season) {
    <header>
      <hgroup>
        <h1>"{season.year} season"</h1>
        <p>
          "Points from {season.months.size.with_noun("closed month", "closed months")}. Each month's winner is in gold."
        </p>
      </hgroup>
      <select
        class="period"
        aria-label="Year"
        value={season.year}
        on.change={router.push("/season?year={value}")}
      >
        for choice in season.years.reversed() { <option value="{choice}">"{choice}"</option> }
      </select>
    </header>
    <SeasonTable season={season} own_hotel_id={@me.hotel_id}/>
  } else {
    <NothingClosed/>
  }
}

view SeasonTable(season: Season, own_hotel_id: Text?) {
  // One long page lets each column be as wide as its cells, which an unpaged table doesn't.
  var query = data_table.Query { page_size: data_table.max_server_page_size }
  live columns = columns_for(season)
  live table =
    data_table.table(season.rows, row => row.id, @columns, query: @query, on.query: @query = value)
  live most = season.rows.first()?.half_points else 1

  <data_table.Table table={@table} label="Season table" class="pin-first" cards={false}>
    view cell(row, field) {
      match field {
        "name" => <div class="entrant" class.own-hotel={row.id == own_hotel_id}>
          <PlaceMark place={row.place}/>
          <a class="hotel-name" href="/hotel/{row.id}">{row.name}</a>
        </div>
        "half_points" => <span class="score">
          <span class="lead wide-only">
            <span style.width="{row.half_points * 100 / @most}%"></span>
          </span>
          <strong class="total">{show_points(row.half_points)}</strong>
        </span>
        else => <FinishCell finish={row.finishes.first_where(it => month_name(it.month) == field)}/>
      }
    }
  </data_table.Table>
}

fn columns_for(season: Season) -> List<data_table.Column> {
  var columns: List<data_table.Column> = [
    data_table.column("name", "Hotel"),
    data_table.column("half_points", "Points"),
  ]
  for name in season.months.map(month_name) {
    columns.push(data_table.column(name, name.first_bytes(3), numeric: true, has_data: false))
  }

  columns
}

view FinishCell(finish: Finish?) {
  if finish is some(found) {
    <span class="points" class.winner={found.place.number == 1} data-tip={found.place.words()}>
      {show_points(found.half_points)}
    </span>
  } else {
    <span class="points muted" data-tip="Didn't compete">"—"</span>
  }
}
