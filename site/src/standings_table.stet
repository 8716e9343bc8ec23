// A month's table, with a column for each measure.
import browser
import icons { Icon }
import time { YearMonth }
import extra/data_table { Column, Query, Sort }
import ../../share/averages { Averages }
import ../../share/measure { Measure }
import ../../share/standings { Place, Score, Standing, points_in_words, show_points }

// With a `closed_month`, each hotel links to its own page. Any `averages` go at the foot.
pub view StandingsTable(
  measures: [Measure],
  standings: [Standing],
  closed_month: YearMonth? = none,
  own_hotel_id: Text? = none,
  places_gained: Map<Text, Int> = Map(),
  averages: Averages? = none,
) {
  var query = Query {}
  var is_cut_off = false
  live columns = columns_for(measures)
  live rows = in_order(standings, measures, @query.order("place"))

  // A measure isn't a field of a row, so this sorts the rows itself, as a server would.
  live table = data_table.table(
    @rows,
    row => row.id,
    @columns,
    query: @query.with_page_size(data_table.max_server_page_size),
    default_sort: "place",
    server_total: standings.size,
    on.query: @query = value,
  )

  // The box changes with the window, and the table in it with the month's measures.
  fn watch_width(box: HTMLElement) {
    observer = ResizeObserver(_ => @is_cut_off = box.scroll_width > box.client_width)
    observer.observe(box)
    if box.query_selector("table") is some(inner) { observer.observe(inner) }
  }

  if @is_cut_off {
    <p class="more-measures">
      "Scroll sideways to see {if measures.size == 1 { "the measure" } else { "all {measures.size} measures" }}"
      <Icon name={icons.arrow_right}/>
    </p>
  }
  <data_table.Table
    table={@table}
    label="League table"
    class="pin-first"
    cards={false}
    on.mount={
      watch_width(element)
      reveal_sorted_heading(element)
    }
  >
    view body() {
      <data_table.Rows table={@table}>
        view row(index, line) {
          <data_table.TableRow table={@table} index={index} row={line}>
            view cell(row, field) {
              match field {
                "place" => <div class="entrant" class.own-hotel={row.id == own_hotel_id}>
                  <PlaceMark place={row.place}/>
                  <div class="stacked">
                    if closed_month is some(month) {
                      <a class="hotel-name" href="/hotel/{row.id}?month={month}">{row.name}</a>
                    } else {
                      <span class="hotel-name">{row.name}</span>
                    }
                    <small>
                      if row.id == own_hotel_id { "Your hotel" } else { {row.town} }
                    </small>
                  </div>
                  <Movement gained={places_gained.get(row.id) else 0}/>
                </div>
                "total" => <strong class="total">{show_points(row.half_points)}</strong>
                else => for i, chosen in measures if chosen.id == field {
                  score = row.scores.get(i) else continue
                  <ScoreCell chosen={chosen} score={score} hotel_count={standings.size}/>
                }
              }
            }
          </data_table.TableRow>
        }
      </data_table.Rows>
      if averages is some(found) { <AverageRow measures={measures} averages={found}/> }
    }
  </data_table.Table>
  <ScoringNote hotel_count={standings.size}/>
}

// A heading may be pressed while it's partly under the pinned column, or off the edge.
fn reveal_sorted_heading(box: HTMLElement) {
  box.on_click(click => {
    heading = click.target?.as<Element>()?.closest("th:not(:first-child)") else return
    pinned = box.query_selector("th") else return
    box.style.set_property("scroll-padding-inline-start", "{pinned.client_width}px")
    heading.scroll_into_view(block: :nearest, inline: :nearest)
  })
}

fn columns_for(measures: [Measure]) -> List<Column> {
  var columns: List<Column> = [
    data_table.column("place", "Hotel"),
    data_table.column("total", "Points", sortable: false, numeric: true),
  ]
  for it in measures {
    columns.push(data_table.column(it.id, it.definition.name, numeric: true))
  }

  columns
}

// Every column sorts by place, so the best come first whichever direction is better.
fn in_order(standings: [Standing], measures: [Measure], sort: Sort) -> List<Standing> {
  position = measures.find_where(it => it.id == sort.field)
  standings.sorted_by(row => {
    place = if position is some(i) and row.scores.get(i) is some(score) {
      score.place
    } else {
      row.place
    }

    if sort.is_descending { -place.number } else { place.number }
  })
}

pub view PlaceMark(place: Place) {
  <span class="place medal-{place.number}">
    "{if place.is_shared { "=" } else { "" }}{place.number}"
  </span>
}

view Movement(gained: Int) {
  if gained > 0 {
    <span class="movement success" role="img" aria-label="Up {gained}">"▲{gained}"</span>
  }
  if gained < 0 {
    <span class="movement danger" role="img" aria-label="Down {-gained}">"▼{-gained}"</span>
  }
}

view ScoreCell(chosen: Measure, score: Score, hotel_count: Int) {
  <span class="score">
    if score.figure is some(figure) {
      <span class="figure">{chosen.definition.show(figure)}</span>
    } else {
      <span class="figure muted">"Missing"</span>
    }
    <span
      class="points"
      class.winner={score.place.number == 1 and score.figure is not none}
      style.--share="{score.half_points * 50 / hotel_count}%"
      role="img"
      aria-label={points_in_words(score.half_points)}
    >
      {show_points(score.half_points)}
    </span>
  </span>
}

view AverageRow(measures: [Measure], averages: Averages) {
  <tr class="average-row">
    <td role="rowheader">"League average"</td>
    <td></td>
    for chosen in measures {
      <td class="numeric">
        <div class="stacked">
          if averages.get(chosen.id) is some(average) {
            <strong>{average.shown()}</strong><small>{average.hotels()}</small>
          } else {
            <strong>"—"</strong>
          }
        </div>
      </td>
    }
  </tr>
}

view ScoringNote(hotel_count: Int) {
  <p class="muted scoring-note">
    "Each measure hands out {points_in_words(hotel_count * (hotel_count + 1))}, from {hotel_count} for first place down to 1 for last. "
    "Hotels that tie split their places' points, and a missing figure ranks last."
  </p>
}
