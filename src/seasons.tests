import test_tabs { css }
import server/scenarios
import ./hotels
import ./main { play }
import ./scenes { league_with_history, march }

test "a season adds up its own year's months, and keeps a retired hotel's points"
    with scenarios, test_tabs {
  play(() => {
    league = league_with_history()
    league.director.send(Server.hotels.set_retired(league.cy.hotel_id, true))
    for month in [YearMonth { year: 2026, month: 12 }, march] {
      league.open(month)
      league.enter(league.bo, [70, 7, 3])
      league.close()
    }

    tab = league.ann.client.open_tab("/season")
    expect tab.texts(css("th")) == ["Hotel", "Points", "Jan", "Feb", "Mar"]
    expect tab.texts(css(".hotel-name")) == ["Bridge", "Abbey", "Castle"]
    expect tab.texts(css(".total")) == ["18", "17½", "9½"]
    expect tab.texts(css(".points")).join(" ") == "4½ 7½ 6 9 5½ 3 4½ 5 —"
    expect tab.texts(css(".winner")) == ["7½", "6", "9"]
    bar = tab.attribute(css("tr:has(.own-hotel) .lead span"), "style") else ""
    expect bar.contains("97%")

    tab.type("Year", "2026")
    expect tab.texts(css(".total")) == ["6", "3"]
    tab.visit("/season?year=2020")
    expect tab.is_visible("No month of 2020 has been closed.")
  })
}
