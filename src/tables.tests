import calls { Edit }
import test_tabs { css }
import server/scenarios { anonymous, becomes_true }
import ../share/measure { Definition }
import ../share/suggestions { occupancy, room_turnaround, typed_occupancy }
import ./hotels { Details }
import ./main { play }
import ./people { invited }
import ./review
import ./scenes { february, league_with_history, march, open_league }
import ./seasons
import ./scorecards

test "the table shows each figure, its points, and the totals" with scenarios, test_tabs {
  play(() => {
    tab = league_with_history().ann.client.open_tab("/table")
    expect tab.texts(css(".hotel-name")) == ["Bridge", "Abbey", "Castle"]
    expect tab.texts(css(".figure")).join(" ") == "80.4% 8.5 2.0 80.0% 8.0 2.0 99.0% 7.9 Missing"
    expect tab.texts(css(".points")).join(" ") == "2 3 2½ 1 2 2½ 3 1 1"
    expect tab.texts(css(".total")) == ["7½", "5½", "5"]
    expect tab.texts(css(".movement")) == ["▲1", "▼1", "▼1"]
    expect tab.texts(css(".own-hotel .hotel-name")) == ["Abbey"]
    expect tab.has_text(css(".scoring-note"), "hands out 6 points, from 3 for first place")

    tab.click("Occupancy")
    expect tab.texts(css(".hotel-name")) == ["Castle", "Bridge", "Abbey"]

    tab.click("Hotel")
    tab.type("Month", "January 2027")
    expect tab.texts(css(".place")) == ["1", "=2", "=2"] and tab.count(css(".movement")) == 0
    expect tab.texts(css(".podium strong")) == ["Abbey", "Bridge and Castle"]
    expect tab.texts(css(".podium small")) == ["1st · 9 points", "joint 2nd · 4½ points"]
  })
}

test "a heading sorts the best first even if lower is better, and the average stays last"
    with scenarios, test_tabs {
  play(() => {
    league = open_league(measures: [room_turnaround])
    league.enter(league.ann, [30])
    league.enter(league.cy, [25])
    league.close()
    tab = league.ann.client.open_tab("/table")
    for order in ["Castle Abbey Bridge", "Bridge Abbey Castle"] {
      tab.click("Room turnaround")
      expect tab.texts(css(".hotel-name")).join(" ") == order
      expect tab.texts(css("tbody tr")).last() == "League average 28 min 2 hotels"
    }
  })
}

test "the table appears when the month closes, without figures that were sent back"
    with scenarios, test_tabs {
  play(() => {
    league = open_league()
    league.enter(league.bo, [71.3, 7, 1])
    league.cy.send([93.7, 9, 0])
    league.director.send(Server.review.send_back(league.submission(league.cy), "Too good"))
    tab = league.ann.client.open_tab("/table")
    expect tab.is_visible("No results yet")
    expect league.ann.client.send(Server.tables.of_month(february)) fails e
      and e.message == "February 2027 hasn't been closed, so it has no results."

    league.close()
    expect becomes_true(15s, () => tab.is_visible("71.3%"))
    expect tab.texts(css(".total")) == ["9", "4½", "4½"] and not tab.is_visible("93.7%")
  })
}

test "a closed month outlasts changes to the measures and the hotels" with scenarios {
  play(() => {
    league = league_with_history()
    director = league.director
    before = director.send(Server.tables.of_month(february))
    league.redefine(Definition { ..typed_occupancy, better: :lower })
    league.remove_measure(2)
    abbey = Details { name: "Abbey", town: "Leeds" }
    _ = director.send(Server.hotels.update(league.ann.hotel_id, Edit.of(abbey, Details {
      ..abbey,
      name: "Priory",
    })))

    director.send(Server.hotels.set_retired(league.bo.hotel_id, true))
    expect director.send(Server.tables.of_month(february)) == before
  })
}

test "a closed month's table and advice outlast a switch to counts" with scenarios {
  play(() => {
    league = league_with_history()
    (table, card) =
      (Server.tables.of_month(february), Server.scorecards.of_hotel(league.ann.hotel_id, february))
    before = (league.director.send(table), league.director.send(card))
    league.open(march)
    league.redefine(occupancy)
    league.enter_counts(league.ann, 2401, 3000)
    expect (league.director.send(table), league.director.send(card)) == before
    expect before.1?.contest.entrants.all(it => it.counts.is_empty()) == true
  })
}

test "only people in the league see its tables" with scenarios {
  play(() => {
    league = league_with_history()
    league.director.send(Server.hotels.set_retired(league.bo.hotel_id, true))
    for outsider in [copy league.bo.client, invited("di").0] {
      expect outsider.send(Server.seasons.of_year(none)) fails e and e.kind is :forbidden
      expect outsider.send(Server.scorecards.of_hotel(league.ann.hotel_id, none)) fails e
        and e.kind is :forbidden
      expect outsider.send(Server.tables.of_month(none)) fails e and e.kind is :forbidden
    }

    expect anonymous().send(Server.tables.of_month(none)) fails e and e.kind is :signed_out
  })
}
