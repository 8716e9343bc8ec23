// The league's averages, in each place that shows them.
import test_tabs { css }
import time { YearMonth }
import server/scenarios { becomes_true }
import ../share/measure { Definition, Figure }
import ../share/suggestions { guest_rating, occupancy }
import ./hotels
import ./main { play }
import ./review
import ./scenes { League, february, january, new_league, open_league }

const november = YearMonth { year: 2026, month: 11 }
const december = YearMonth { year: 2026, month: 12 }
const profit = Definition { name: "Profit", unit: "£", precision: :whole, lowest: -100 }
const foot = ".average-row :is(strong, small)"
const novembers = "League average: 75.1% (November 2026, 2 hotels)"

// Abbey has 80.0% and Bridge 70.1%. Castle sent nothing, and nobody gave a rating.
fn closed_november() -> League {
  league = new_league(measures: [occupancy, guest_rating])
  league.open(november)
  league.enter_counts(league.ann, 2400, 3000)
  league.enter_counts(league.bo, 701, 1000)
  league.close()
  league
}

test "a table's average counts each hotel that has a figure once, and earns nothing"
    with scenarios, test_tabs {
  play(() => {
    tab = closed_november().cy.client.open_tab("/table")
    expect tab.texts(css(foot)) == ["75.1%", "2 hotels", "—"]
    expect tab.texts(css(".hotel-name")) == ["Abbey", "Bridge", "Castle"]
    expect tab.texts(css(".points")).join(" ") == "3 2 2 2 1 2"
  })
}

test "each month's table has its own averages, with halves going up" with scenarios, test_tabs {
  play(() => {
    league = new_league(measures: [profit, guest_rating])
    league.open(november)
    league.enter(league.ann, [-2])
    league.enter(league.bo, [-3])
    league.close()
    league.open(december)
    league.enter(league.ann, [2])
    league.enter(league.bo, [3])
    league.close()

    tab = league.ann.client.open_tab("/table")
    expect tab.texts(css(foot)) == ["£3", "2 hotels", "—"]
    tab.type("Month", "November 2026")
    expect tab.texts(css(foot)) == ["-£2", "2 hotels", "—"]
  })
}

test "however a table is sorted, each average is at the foot of its own measure, on a phone too"
    with scenarios, test_tabs {
  play(() => {
    league = open_league(measures: suggestions.all)
    league.enter_counts(league.ann, 2400, 3000, figures: [7])
    league.enter_counts(league.bo, 701, 1000, figures: [9])
    league.enter_counts(league.cy, 9, 10)
    league.close()
    tab = league.ann.client.open_tab("/table")
    tab.resize(each(390, 1280), 800)
    for heading in ["Hotel", "Occupancy", "Occupancy", "Guest rating", "Room turnaround"] {
      tab.click(heading)
      expect tab.texts(css(foot)) == ["80.0%", "3 hotels", "8.0", "2 hotels", "—", "—", "—"]
      headers = tab.bounding_boxes(css("thead th"))
      cells = tab.bounding_boxes(css(".average-row td"))
      expect cells.map(it => (it.x, it.width)) == headers.map(it => (it.x, it.width))
      expect tab.bounding_boxes(css(".entrant")).all(it => it.y + it.height <= cells[0].y)
    }
  })
}

fn open_december() -> League {
  league = closed_november()
  league.open(december)
  league
}

test "the form shows last time's average, even to a hotel that had no figure then"
    with scenarios, test_tabs {
  play(() => {
    league = open_december()
    notes = css(".previous, .average")
    expect league.ann.client.open_tab("/figures").texts(notes) == ["Last time: 80.0%", novembers]
    expect league.cy.client.open_tab("/figures").texts(notes) == [novembers]
  })
}

test "the form never shows the open month's average, which would give away a rival's figure"
    with scenarios, test_tabs {
  play(() => {
    league = open_december()
    for manager in league.managers {
      league.enter_counts(manager, 2700, 3000, figures: [8])
      for reader in [league.ann, league.cy] {
        expect reader.client.open_tab("/figures").texts(css(".average")) == [novembers]
      }
    }
  })
}

test "a league's first month has no average to show" with scenarios, test_tabs {
  play(() => {
    league = open_league(measures: [occupancy])
    desk = league.director.open_tab("/review")
    expect desk.is_visible("Abbey") and not desk.screen().contains("average")
    tab = league.ann.client.open_tab("/figures")
    expect tab.is_visible("Send for approval") and not tab.screen().contains("average")
  })
}

test "a measure that's renamed loses last time's average, which stays in its table"
    with scenarios, test_tabs {
  play(() => {
    league = open_december()
    league.redefine(Definition { ..occupancy, name: "Rooms filled" })
    desk = league.director.open_tab("/review")
    expect desk.is_visible("Abbey") and not desk.screen().contains("average")
    tab = league.ann.client.open_tab("/figures")
    expect tab.is_visible("Send for approval") and not tab.screen().contains("average")
    tab.visit("/table")
    expect tab.texts(css(foot)) == ["75.1%", "2 hotels", "—"]
  })
}

test "last time's average comes from no older month, and from no later one" with scenarios {
  play(() => {
    league = new_league(measures: [profit, guest_rating])
    months: List<(YearMonth, List<Figure?>)> = [
      (november, [1, 1]),
      (february, [4, 4]),
      (december, [2, none]),
    ]
    for (month, figures) in months {
      league.open(month)
      league.enter(league.ann, figures)
      league.close()
    }

    league.open(january)
    for averages in [league.bo.report().averages, league.desk().averages] {
      expect averages.values().map(it => it.words())
        == ["League average: £2 (December 2026, 1 hotel)"]
    }
  })
}

test "the review uses the open month just while it has a competing hotel's approved figure"
    with scenarios, test_tabs {
  play(() => {
    league = open_december()
    desk = league.director.open_tab("/review")
    expect desk.texts(css(".averages dt, .average")) == ["Occupancy", novembers]

    league.ann.send_counts(2700, 3000)
    league.bo.send_counts(600, 1000)
    desk.reload()
    expect desk.texts(css(".average")) == [novembers]

    abbey_alone = "League average: 90.0% (December 2026, 1 hotel)"
    desk.click("Approve Abbey")
    expect desk.texts(css(".average")) == [abbey_alone]
    desk.click("Approve Bridge")
    expect desk.texts(css(".average")) == ["League average: 75.0% (December 2026, 2 hotels)"]

    league.director.send(Server.hotels.set_retired(league.bo.hotel_id, true))
    expect becomes_true(15s, () => desk.texts(css(".average")) == [abbey_alone])
    league.director.send(Server.review.send_back(league.submission(league.ann), "Too good"))
    expect becomes_true(15s, () => desk.texts(css(".average")) == [novembers])
  })
}

test "each measure on the review has its own freshest month" with scenarios, test_tabs {
  play(() => {
    league = open_december()
    league.enter(league.cy, [none, 8])
    expect league.director.open_tab("/review").texts(css(".averages dt, .average"))
      == ["Occupancy", novembers, "Guest rating", "League average: 8.0 (December 2026, 1 hotel)"]
  })
}
