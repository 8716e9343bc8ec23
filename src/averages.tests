// The league's averages, in each place that shows them.
import test_tabs { css }
import time { YearMonth }
import server/scenarios
import ../share/measure { Definition, counted_occupancy, guest_rating, suggestions }
import ./main { play }
import ./scenes { League, league_on, new_league }

const november = YearMonth { year: 2026, month: 11 }
const december = YearMonth { year: 2026, month: 12 }
const profit = Definition { name: "Profit", unit: "£", precision: :whole, lowest: -100 }
const foot = ".average-row :is(strong, small)"

// Abbey has 80.0% and Bridge 70.1%. Castle sent nothing, and nobody gave a rating.
fn closed_november() -> League {
  league = new_league(definitions: [counted_occupancy, guest_rating])
  league.open(november)
  league.enter_counts(league.ann, 2400, 3000)
  league.enter_counts(league.bo, 701, 1000)
  league.close()
  league
}

test "a table's average counts each hotel that has a figure once, and earns nothing"
    with scenarios, test_tabs {
  play(() => {
    tab = closed_november().cy.client.open_tab("/table")
    expect tab.texts(css(foot)) == ["75.1%", "2 hotels", "—"]
    expect tab.texts(css(".hotel-name")) == ["Abbey", "Bridge", "Castle"]
    expect tab.texts(css(".points")).join(" ") == "3 2 2 2 1 2"
  })
}

test "each month's table has its own averages, with halves going up" with scenarios, test_tabs {
  play(() => {
    league = new_league(definitions: [profit, guest_rating])
    league.open(november)
    league.enter(league.ann, [-2])
    league.enter(league.bo, [-3])
    league.close()
    league.open(december)
    league.enter(league.ann, [2])
    league.enter(league.bo, [3])
    league.close()

    tab = league.ann.client.open_tab("/table")
    expect tab.texts(css(foot)) == ["£3", "2 hotels", "—"]
    tab.type("Month", "November 2026")
    expect tab.texts(css(foot)) == ["-£2", "2 hotels", "—"]
  })
}

test "however a table is sorted, each average is at the foot of its own measure, on a phone too"
    with scenarios, test_tabs {
  play(() => {
    league = league_on(suggestions)
    league.enter_counts(league.ann, 2400, 3000, figures: [7])
    league.enter_counts(league.bo, 701, 1000, figures: [9])
    league.enter_counts(league.cy, 9, 10)
    league.close()
    tab = league.ann.client.open_tab("/table")
    tab.resize(each(390, 1280), 800)
    for heading in ["Hotel", "Occupancy", "Occupancy", "Guest rating", "Room turnaround"] {
      tab.click(heading)
      expect tab.texts(css(foot)) == ["80.0%", "3 hotels", "8.0", "2 hotels", "—", "—", "—"]
      headers = tab.bounding_boxes(css("thead th"))
      cells = tab.bounding_boxes(css(".average-row td"))
      expect cells.map(it => (it.x, it.width)) == headers.map(it => (it.x, it.width))
      expect tab.bounding_boxes(css(".entrant")).all(it => it.y + it.height <= cells[0].y)
    }
  })
}
