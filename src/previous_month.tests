import test_tabs { css }
import server/scenarios
import ../share/measure { Definition }
import ../share/suggestions { occupancy, typed_occupancy }
import ./main { play }
import ./measures { occupancy_with }
import ./scenes { empty_rooms, league_with_history, march, open_league }

test "both sides see last month's figures, and the director sees the table so far"
    with scenarios, test_tabs {
  play(() => {
    league = league_with_history()
    league.open(march)
    league.enter(league.cy, [60, 6, 6])
    league.ann.send([90, 9, 1])
    expect league.cy.client.open_tab("/figures").texts(css(".previous"))
      == ["Last time: 99.0%", "Last time: 7.9"]

    desk = league.director.open_tab("/review")
    expect desk.texts(css(".previous"))[..4] == ["was 80.0%", "was 8.0", "was 2.0", "was 80.4%"]
    desk.click("Provisional table")
    expect desk.texts(css(".hotel-name")) == ["Castle", "Abbey", "Bridge"]
    expect desk.texts(css(".total")) == ["9", "4½", "4½"]
  })
}

test "last month's occupancy isn't shown as last month's empty rooms" with scenarios {
  play(() => {
    league = league_with_history()
    league.open(march)
    league.redefine(empty_rooms)
    for previous in [league.ann.report().previous, league.desk().hotels[0].previous] {
      expect previous.values() == ["8.0", "2.0"]
    }
  })
}

test "last time's figure outlasts a switch, but not a new multiplier or name for a count"
    with scenarios {
  play(() => {
    (typed, counted) = (typed_occupancy, occupancy)
    (per_thousand, renamed) = (occupancy_with(multiplier: :thousand), occupancy_with(top: "let"))
    histories: List<(List<Definition>, Bool)> = [
      ([typed, counted], true),
      ([counted, typed], true),
      ([counted, Definition { ..counted, precision: :whole }], true),
      ([counted, renamed, counted], true),
      ([counted, renamed], false),
      ([counted, per_thousand], false),
      ([counted, typed, per_thousand], false),
      ([counted, per_thousand, typed], false),
      ([typed, counted, per_thousand], false),
      ([typed, counted, renamed], false),
    ]
    (versions, is_shown) = histories[each(0..histories.size)]
    league = open_league(measures: versions[..1])
    if versions[0] == typed {
      league.enter(league.ann, [80])
    } else {
      league.enter_counts(league.ann, 8, 10)
    }

    league.close()
    league.open(march)
    for definition in versions[1..] { league.redefine(definition) }
    for previous in [league.ann.report().previous, league.desk().hotels[0].previous] {
      expect previous.values().join("") == if is_shown { "80.0%" } else { "" }
    }

    // The average goes with it, and keeps the precision that its own month had.
    for averages in [league.cy.report().averages, league.desk().averages] {
      expect averages.values().map(it => it.shown()).join("") == if is_shown { "80.0%" } else { "" }
    }
  })
}

test "a measure that's removed and added again has no last time, though its table keeps it"
    with scenarios, test_tabs {
  play(() => {
    league = open_league(measures: [typed_occupancy])
    league.enter(league.ann, [80])
    league.enter(league.bo, [70])
    league.close()
    league.open(march)
    (tab, notes) = (league.ann.client.open_tab("/figures"), css(".previous, .average"))
    expect tab.texts(notes)
      == ["Last time: 80.0%", "League average: 75.0% (February 2027, 2 hotels)"]

    league.remove_measure(0)
    _ = league.director.send(Server.measures.add(typed_occupancy))
    tab.reload()
    desk = league.director.open_tab("/review")
    expect tab.is_visible("Occupancy") and tab.texts(notes) == []
    expect desk.is_visible("Abbey") and desk.texts(notes) == []

    tab.visit("/table")
    expect tab.texts(css(".figure")) == ["80.0%", "70.0%", "Missing"]
    expect tab.texts(css(".average-row :is(strong, small)")) == ["75.0%", "2 hotels"]
  })
}
