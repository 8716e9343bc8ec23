import tasks
import test_tabs { css }
import server/scenarios
import ../share/measure { Definition }
import ../share/suggestions { guest_rating, occupancy, typed_occupancy }
import ./hotels { add_hotel }
import ./main { play }
import ./measures
import ./scenes { League, february, march, new_league, open_league }
import ./scorecards
import ./tables

test "a month closes once something is approved and nothing is waiting" with scenarios, test_tabs {
  play(() => {
    league = open_league()
    expect league.close() fails e and e.message.starts_with("No figures have been approved")
    league.enter(league.ann, [80, none, 2])
    league.bo.send([70, 7, 1])
    expect league.close() fails e and e.message.starts_with("Bridge's figures are waiting")
    league.cy.send([90, 9, 0])
    league.director.send(Server.review.send_back(league.submission(league.cy), "Too good"))
    desk = league.director.open_tab("/review")
    expect desk.is_disabled("Close February")

    desk.click("Approve Bridge")
    desk.click("Close February")
    expect desk.has_text(
      css("dialog"),
      "Abbey and Castle will rank last where a figure is missing.",
    )
    expect not desk.has_text(css("dialog"), "isn't over")
    desk.click("Close and publish")
    expect desk.is_visible("Final standings for February 2027")
    expect league.director.send(Server.review.current()) is none
    expect league.open(february) fails e
      and e.message == "February 2027 is closed, and its table is final."
  })
}

test "a month closes only with two competing hotels, whether or not both reported"
    with scenarios, test_tabs {
  play(() => {
    league = new_league(measures: [typed_occupancy])
    League { director, ann, bo, cy, .. } = league
    director.send(Server.hotels.set_retired(cy.hotel_id, true))
    league.open(february)
    league.enter(ann, [80])
    director.send(Server.hotels.set_retired(bo.hotel_id, true))
    reason = "A month needs two competing hotels to close. Add a hotel, bring one back or cancel the month."
    expect league.close() fails e and e.message == reason
    expect ann.report().month == february and ann.report().status == :approved
    desk = director.open_tab("/review")
    expect desk.has_text(css("hgroup"), reason) and desk.is_disabled("Close February")

    director.send(Server.hotels.set_retired(bo.hotel_id, false))
    desk.reload()
    desk.click("Close February")
    desk.click("Close and publish")
    expect desk.texts(css(".hotel-name")) == ["Abbey", "Bridge"]
    expect desk.texts(css(".total")) == ["2", "1"]
  })
}

test "a director is warned before closing a month that isn't over" with scenarios, test_tabs {
  play(() => {
    league = open_league(month: march)
    league.enter(league.ann, [80, 8, 2])
    desk = league.director.open_tab("/review")
    desk.click("Close March")
    expect desk.has_text(css("dialog"), "March isn't over yet.")
  })
}

test "a month isn't closed from a screen that's out of date" with scenarios {
  play(() => {
    league = open_league()
    league.enter(league.ann, [80, 8, 2])
    late_call = each(league.closing(), Server.closing.cancel(Seen.of(league.desk())))
    league.enter(league.ann, [90, 8, 2])
    expect league.director.send(late_call) fails e and e.code == "changed_elsewhere"
  })
}

test "a month isn't closed from a screen that was drawn before the league changed" with scenarios {
  play(() => {
    league = open_league()
    league.enter(league.ann, [80, 8, 2])
    (director, late_call) = (league.director, league.closing())
    change = each(0..3)
    match change {
      0 => league.redefine(Definition { ..typed_occupancy, better: :lower })
      1 => _ = add_hotel(director, "Dale")
      else => director.send(Server.hotels.set_retired(league.bo.hotel_id, true))
    }

    expect director.send(late_call) fails e and e.code == "changed_elsewhere"

    // The reversal has ended Abbey's approval.
    if change == 0 { director.send(league.approving(league.ann)) }
    expect league.close() succeeds
  })
}

test "late calls for a closed month don't land in the next" with scenarios {
  play(() => {
    league = open_league()
    league.enter(league.ann, [80, 8, 2])
    (sending, approving) = (league.bo.sending([70, 7, 1]), league.approving(league.ann))
    league.close()
    league.open(march)
    refusal = "February 2027 isn't open any more, so nothing was saved."
    expect league.bo.client.send(sending) fails e and e.message == refusal
    expect league.director.send(approving) fails e and e.message == refusal
    expect league.desk().hotels.all(it => it.submission is none)
  })
}

test "a canceled month loses its figures, and can be opened again" with scenarios, test_tabs {
  play(() => {
    league = open_league()
    league.ann.send([80, 8, 2])
    desk = league.director.open_tab("/review")
    desk.click("Month options")
    desk.click("Cancel this month")
    desk.click("Throw it away")
    desk.click("Open the month")
    expect league.ann.report().month == february and league.ann.report().status is none
  })
}

test "figures that arrive as the director watches can be approved and closed with no detour"
    with scenarios, test_tabs {
  play(() => {
    league = open_league()
    desk = league.director.open_tab("/review")
    league.ann.send([80, 8, 2])
    expect scenarios.becomes_true(15s, () => desk.is_visible("80.0%"))
    desk.click("Approve Abbey")
    desk.click("Close February")
    desk.click("Close and publish")
    expect desk.is_visible("Final standings for February 2027")
  })
}

test "approved figures outlast changes to the league, and close under its latest measures"
    with scenarios {
  play(() => {
    league = open_league()
    league.enter(league.ann, [80, 8, 2])
    league.enter(league.bo, [70, 9, 1])
    league.cy.send([99, 10, 0])
    director = league.director
    league.remove_measure(1)
    _ = director.send(Server.measures.add(guest_rating))
    director.send(Server.hotels.set_retired(league.cy.hotel_id, true))
    for is_retired in [true, false] {
      director.send(Server.hotels.set_retired(league.bo.hotel_id, is_retired))
    }

    // Castle's figures are still waiting, but it has left. The new guest rating is another measure.
    league.close()
    table = league.bo.client.send(Server.tables.of_month(february)) else panic("it didn't close")
    expect table.standings.map(it => it.name) == ["Abbey", "Bridge"]
    expect table.standings[0].scores.map(it => it.figure) == [80, 2, none]
    expect table.standings[1].scores.map(it => it.figure) == [70, 1, none]
  })
}

test "a measure that's added after an approval is missing, and only the director is warned"
    with scenarios, test_tabs {
  play(() => {
    league = open_league(measures: [typed_occupancy])
    league.enter(league.ann, [80])
    league.enter(league.bo, [70])
    league.enter(league.cy, [60])
    _ = league.director.send(Server.measures.add(guest_rating))
    league.enter(league.cy, [60, 5])
    expect league.ann.client.open_tab("/figures").is_visible("Approved")

    desk = league.director.open_tab("/review")
    desk.click("Close February")
    expect desk.has_text(css("dialog"), "Abbey and Bridge will rank last where a figure is missing")
    desk.click("Close and publish")
    expect desk.texts(css(".hotel-name, .total")) == ["Abbey", "4½", "Castle", "4", "Bridge", "3½"]
  })
}

test "a hotel that's retired when a month closes isn't in it, even with approved figures"
    with scenarios, test_tabs {
  play(() => {
    league = open_league(measures: [typed_occupancy])
    league.enter(league.ann, [80])
    league.enter(league.bo, [70])
    league.enter(league.cy, [90])
    league.director.send(Server.hotels.set_retired(league.cy.hotel_id, true))
    league.close()
    league.director.send(Server.hotels.set_retired(league.cy.hotel_id, false))

    tab = league.cy.client.open_tab("/table")
    expect tab.texts(css(".hotel-name, .total")) == ["Abbey", "2", "Bridge", "1"]
    expect tab.texts(css(".average-row :is(strong, small)")) == ["75.0%", "2 hotels"]
    tab.click("My hotel")
    expect tab.is_visible("No results yet")
  })
}

test "figures that are sent back after they were approved aren't published" with scenarios {
  play(() => {
    league = open_league()
    league.enter(league.ann, [80, 8, 2])
    league.enter(league.bo, [90, 9, 1])
    early_close = league.closing()
    league.director.send(
      Server.review.send_back(league.submission(league.bo), "On second thoughts")
    )
    expect league.director.send(early_close) fails e and e.code == "changed_elsewhere"

    league.close()
    table = league.ann.client.send(Server.tables.of_month(february)) else panic("it didn't close")
    expect table.standings[1].name == "Bridge"
      and table.standings[1].scores.all(it => it.figure is none)
  })
}

test "a month closes with just the counts that were approved" with scenarios {
  play(() => {
    league = open_league(measures: [occupancy])
    league.enter_counts(league.ann, 2400, 3000)
    league.enter_counts(league.bo, 1601, 2000)
    league.director.send(Server.review.send_back(league.submission(league.bo), "No"))
    early_close = league.closing()
    league.enter_counts(league.ann, 2401, 3000)
    expect league.director.send(early_close) fails e and e.code == "changed_elsewhere"

    league.close()
    card = league.cy.client.send(Server.scorecards.of_hotel(league.ann.hotel_id, none))
    expect card?.contest.entrants.flat_map(it => it.counts.values().map(sent => sent.words()))
      == ["2,401 of 3,000"]
  })
}
