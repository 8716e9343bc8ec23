import test_tabs { css }
import server/scenarios
import ./hotels
import ./main { play }
import ./scenes { february, january, league_with_history, march }

test "a season adds up its own year's months, and keeps a retired hotel's points"
    with scenarios, test_tabs {
  play(() => {
    league = league_with_history()
    league.director.send(Server.hotels.set_retired(league.cy.hotel_id, true))
    for month in [YearMonth { year: 2026, month: 12 }, march] {
      league.open(month)
      league.enter(league.bo, [70, 7, 3])
      league.close()
    }

    tab = league.ann.client.open_tab("/season")
    expect tab.texts(css("th")) == ["Hotel", "Points", "Jan", "Feb", "Mar"]
    expect tab.texts(css(".hotel-name")) == ["Bridge", "Abbey", "Castle"]
    expect tab.texts(css(".total")) == ["18", "17½", "9½"]
    expect tab.texts(css(".points")).join(" ") == "4½ 7½ 6 9 5½ 3 4½ 5 —"
    expect tab.texts(css(".winner")) == ["7½", "6", "9"]
    bar = tab.attribute(css("tr:has(.own-hotel) .lead span"), "style") else ""
    expect bar.contains("97%")

    tab.type("Year", "2026")
    expect tab.texts(css(".total")) == ["6", "3"]
    tab.visit("/season?year=2020")
    expect tab.is_visible("No month of 2020 has been closed.")
  })
}

fn row(id: Str, name: Str, half_points: Int) -> Standing {
  place = Place { number: 1, is_shared: false }
  Standing { id, name, town: "Leeds", place, half_points, scores: [] }
}

test "hotels that tie over a season share a place, under their latest names" {
  rows = add_up([
    (january, [row("a", "Abbey", 6), row("b", "Bridge", 4), row("c", "Castle", 2)]),
    (february, [row("b", "Bridge", 6), row("a", "Priory", 4), row("d", "Abbey", 3)]),
  ])
  expect rows.map(it => "{it.place.words()} {it.name} {it.half_points} in {it.finishes.size}") == [
    "joint 1st Bridge 10 in 2",
    "joint 1st Priory 10 in 2",
    "3rd Abbey 3 in 1",
    "4th Castle 2 in 1",
  ]
}
