import test_tabs { css }
import server/scenarios
import ../share/measure { Definition, Ratio }
import ../share/suggestions { complaints, direct_bookings, guest_rating, occupancy }
import ./main { play }
import ./scenes { League, february, league_with_history, march, new_manager, open_league }

test "a manager starts at their nearest point, and their nearest threat" with scenarios, test_tabs {
  play(() => {
    tab = league_with_history().ann.client.open_tab("/")
    expect tab.texts(css(".position dd"))
      == ["2nd", "Down 1", "5½", "of a possible 9", "2", "Bridge is 1st", "½", "Castle is 3rd"]
    expect tab.texts(css(".chance h3, .chance p")) == [
      "Occupancy",
      "80.0% → 80.5%",
      "0.5 percentage points more passes Bridge.",
      "Worth 1 point, and joint 1st place overall",
    ]
    expect tab.texts(css(".threat h3, .threat p"))
      == ["Complaints per 100 stays", "2.0 vs 2.0", "Bridge is already level.", "½ point at risk"]
    expect tab.texts(css(".result p"))
      == ["80.0% 3rd · 1 point", "8.0 2nd · 2 points", "2.0 joint 1st · 2½ points"]
    expect tab.texts(css(".margins p")) == [
      "+1 0.5 percentage points more passes Bridge",
      "+1 0.6 more passes Bridge",
      "−1 Castle is 0.1 behind",
      "+½ 0.1 less passes Bridge",
      "−½ Bridge is already level",
    ]

    tab.type("Month", "January 2027")
    expect tab.is_visible("Nothing left to gain")
      and tab.is_visible("Bridge is 5.0 percentage points behind.")
  })
}

test "a gap between percentages is in percentage points" with scenarios, test_tabs {
  play(() => {
    league = open_league(measures: [direct_bookings])
    league.enter(league.ann, [38])
    league.enter(league.bo, [42])
    league.close()
    expect league.ann.client.open_tab("/").is_visible("5 percentage points more passes Bridge.")
    expect league.bo.client.open_tab("/").is_visible("Abbey is 4 percentage points behind.")
  })
}

test "each track runs from the worst figure to the best" with scenarios, test_tabs {
  play(() => {
    ann = league_with_history().ann
    tab = ann.client.open_tab("/hotel/{ann.hotel_id}?month=2027-01")
    expect tab.texts(css(".ends small")) == ["60.0%", "75.0%", "7.0", "9.0", "3.0", "1.0"]
    for (label, percent) in [
      ("Bridge: 70.0%", 66), ("Castle: 8.0", 50), ("Abbey: 1.0", 100), ("Bridge: 3.0", 0),
    ] {
      expect (tab.attribute(css("[aria-label='{label}']"), "style") else "").contains(" {percent}%")
    }
  })
}

test "a hotel with a missing figure is told what to report" with scenarios, test_tabs {
  play(() => {
    tab = league_with_history().director.open_tab("/table")
    tab.click("Castle")
    expect tab.texts(css(".position dd"))[4..] == ["½", "Abbey is 2nd"]
    expect tab.texts(css(".margins p")).last() == "+2 Reporting 1.9 passes Abbey and Bridge"
  })
}

test "any figure passes a rival that sent none either" with scenarios, test_tabs {
  play(() => {
    league = open_league()
    league.enter(league.bo, [70, 7, 3])
    league.close()
    tab = league.ann.client.open_tab("/")
    expect tab.texts(css(".chance p")) == [
      "Missing → any figure",
      "Reporting any figure passes Castle.",
      "Worth ½ point, and 2nd place overall",
    ]
    expect tab.is_visible("No lead to defend")
  })
}

test "only the worst figure draws level with a rival that has it" with scenarios, test_tabs {
  play(() => {
    league = open_league()
    league.enter(league.bo, [0, 7, 3])
    league.close()
    expect league.ann.client.open_tab("/").texts(css(".chance p"))[..2]
      == ["Missing → 0.0%", "Reporting 0.0% passes Castle, and draws level with Bridge."]
  })
}

test "a hotel that has just joined has no results, and is asked for its figures"
    with scenarios, test_tabs {
  play(() => {
    league = league_with_history()
    league.open(march)
    di = new_manager(league.director, "di", "Dale")
    expect di.client.send(Server.scorecards.of_hotel(di.hotel_id, february)) fails e
      and e.message == "That hotel didn't compete in February 2027."
    tab = di.client.open_tab("/")
    expect tab.is_visible("No results yet")
    tab.click("Enter figures")
    expect tab.is_visible("Dale, March 2027")
  })
}

test "the sliders replay the month with several changes together" with scenarios, test_tabs {
  play(() => {
    tab = league_with_history().ann.client.open_tab("/")
    outcome = css(".outcome > *")
    tab.type("Occupancy", "8050")
    expect tab.texts(outcome) == ["joint 1st", "6½ points", "1 more"]
    tab.type("Complaints per 100 stays", "190")
    expect tab.texts(outcome) == ["1st", "7 points", "1½ more"]
    expect tab.texts(css(".slider strong")) == ["80.5%", "8.0", "1.9"]

    tab.click("Reset")
    tab.type("Guest rating", "780")
    expect tab.texts(outcome) == ["3rd", "4½ points", "1 fewer"]
    tab.type("Month", "January 2027")
    expect tab.texts(outcome) == ["1st", "9 points", "Just as it scored"]
  })
}

// ## Counts

test "a hotel's approved counts are on its scorecard, also after a restart"
    with scenarios, test_tabs {
  play(() => {
    league = open_league(measures: [occupancy])
    league.enter_counts(league.ann, 2400, 3000)
    league.enter_counts(league.ann, 2401, 3000)
    league.enter_counts(league.bo, 0, 3000)
    league.close()
    scenarios.kill()
    scenarios.start([])

    tab = league.bo.client.open_tab("/")
    result = css(".result p, .counts")
    expect tab.texts(result) == ["0.0% 2nd · 2 points", "0 of 3,000"]
    tab.visit("/hotel/{league.ann.hotel_id}")
    expect tab.texts(result) == ["80.0% 1st · 3 points", "2,401 of 3,000"]
    tab.visit("/hotel/{league.cy.hotel_id}")
    expect tab.texts(result) == ["Missing 3rd · 1 point"]
  })
}

fn closed_on_occupancy() -> League {
  league = open_league(measures: [occupancy])
  league.enter_counts(league.ann, 2401, 3000)
  league.enter_counts(league.bo, 1601, 2000)
  league.enter_counts(league.cy, 2399, 3000)
  league.close()
  league
}

test "hotels tie on the rounded figure, and each is advised from its own counts"
    with scenarios, test_tabs {
  play(() => {
    league = closed_on_occupancy()
    tab = league.ann.client.open_tab("/table")
    expect tab.texts(css(".hotel-name, .total")) == ["Bridge", "3", "Abbey", "1½", "Castle", "1½"]
    for (manager, change, rival) in [
      (league.ann, "1 more, 2,402 instead of 2,401", "Castle"),
      (league.cy, "3 more, 2,402 instead of 2,399", "Abbey"),
    ] {
      tab.visit("/hotel/{manager.hotel_id}")
      expect tab.texts(css(".chance p")) == [
        "80.0% → 80.1%",
        "room nights sold: {change}. That gives 80.1%, which passes {rival}, and draws level with Bridge.",
        "Worth 1 point, and joint 1st place overall",
      ]
    }
  })
}

test "a threat adds the change in a hotel's own count that would have cost points"
    with scenarios, test_tabs {
  play(() => {
    league = closed_on_occupancy()
    expect league.bo.client.open_tab("/").texts(css(".threat p")) == [
      "80.1% vs 80.0%",
      "Abbey and Castle are 0.1 percentage points behind. This would have cost points: room nights sold down 1, from 1,601 to 1,600.",
      "2 points at risk",
    ]
    expect league.ann.client.open_tab("/").texts(css(".margins p")).last()
      == "−½ Castle is already level. This would have cost points: room nights sold down 3, from 2,401 to 2,398"
  })
}

test "a threat says whether the count would have gone up or down" with scenarios, test_tabs {
  play(() => {
    (definition, own, rivals, ending) = each(
      (occupancy, (2400, 3000), (701, 1000), "room nights sold down 296, from 2,400 to 2,104"),
      (complaints, (11, 1000), (12, 1000), "complaints up 1, from 11 to 12"),
    )
    league = open_league(measures: [definition])
    league.enter_counts(league.ann, own.0, own.1)
    league.enter_counts(league.bo, rivals.0, rivals.1)
    league.close()
    threat = league.ann.client.open_tab("/").texts(css(".margins p")).last() else ""
    expect threat.ends_with(" behind. This would have cost points: {ending}")
  })
}

// With ratings, Abbey's is 8.0 and the others' are 8.7.
fn closed_on_complaints(has_ratings: Bool = false) -> League {
  league = open_league(measures: [complaints, guest_rating][..if has_ratings { 2 } else { 1 }])
  di = new_manager(league.director, "di", "Dock")
  league.enter_counts(league.ann, 8, 250, figures: if has_ratings { [8] } else { [] })
  for (manager, top) in [(league.bo, 31), (league.cy, 29), (di, 28)] {
    league.enter_counts(manager, top, 1000, figures: if has_ratings { [8.7] } else { [] })
  }

  league.close()
  league
}

test "advice gives the figure, rivals and points that a whole count really gives"
    with scenarios, test_tabs {
  play(() => {
    league = closed_on_complaints()
    expect league.ann.client.open_tab("/").texts(css(".chance p")) == [
      "3.2 → 2.8",
      "complaints: 1 fewer, 7 instead of 8. That gives 2.8, which passes Bridge and Castle, and draws level with Dock.",
      "Worth 2½ points, and joint 1st place overall",
    ]
    expect league.bo.client.open_tab("/").texts(css(".margins p")).first()
      == "+1½ complaints: 3 fewer, 28 instead of 31. That gives 2.8, which passes Castle, and draws level with Dock"
  })
}

test "the figure that a count gives decides which point is nearest" with scenarios, test_tabs {
  play(() => {
    tab = closed_on_complaints(has_ratings: true).ann.client.open_tab("/")
    expect tab.texts(css(".chance h3, .chance .figures")) == ["Guest rating", "8.0 → 8.8"]
  })
}

test "a count that can't pass draws level, and a hotel with no counts is told a figure"
    with scenarios, test_tabs {
  play(() => {
    league = open_league(measures: [complaints])
    league.enter_counts(league.ann, 3, 4000)
    league.enter_counts(league.bo, 0, 500)
    league.close()
    expect league.ann.client.open_tab("/").texts(css(".margins p"))
      == ["+½ complaints: 2 fewer, 1 instead of 3. That gives 0.0, which draws level with Bridge"]
    expect league.cy.client.open_tab("/").texts(css(".margins p"))
      == ["+1½ Reporting 0.0 passes Abbey, and draws level with Bridge"]
  })
}

test "hotels that are level on no complaints have nothing to gain, and no lead to defend"
    with scenarios, test_tabs {
  play(() => {
    league = open_league(measures: [complaints])
    league.enter_counts(league.ann, 0, 500)
    league.enter_counts(league.bo, 0, 400)
    league.close()
    tab = league.ann.client.open_tab("/")
    expect tab.texts(css(".position dd"))[..2] == ["joint 1st", "2½"]
    expect tab.texts(css(".advice h3")) == ["Nothing left to gain", "No lead to defend"]
  })
}

test "there's no improvement if the count that it takes couldn't be sent"
    with scenarios, test_tabs {
  play(() => {
    league = open_league(measures: [Definition { ..occupancy, highest: 95 }])
    league.enter_counts(league.ann, 9, 10)
    league.enter_counts(league.bo, 93, 100)
    league.close()
    tab = league.ann.client.open_tab("/")
    expect tab.is_visible("Nothing left to gain") and tab.count(css(".margins p")) == 0
  })
}

test "a slider moves the top count, and shows it with its figure" with scenarios, test_tabs {
  play(() => {
    tab = closed_on_complaints().ann.client.open_tab("/")
    (slider, shown) =
      ("Complaints per 100 stays", css(".slider small, .slider strong, .outcome > *"))
    expect ["min", "max", "step"].map(it => tab.attribute(slider, it) else "") == ["5", "10", "1"]
    tab.type(slider, "6")
    expect tab.texts(shown) == ["complaints: 6 of 250", "2.4", "1st", "4 points", "3 more"]
    tab.type(slider, "7")
    expect tab.texts(shown) == ["complaints: 7 of 250", "2.8", "joint 1st", "3½ points", "2½ more"]
    tab.click("Reset")
    expect tab.texts(shown)
      == ["complaints: 8 of 250", "3.2", "4th", "1 point", "Just as it scored"]
    expect tab.value(slider) == "8"
  })
}

test "a slider stops at the last count that could be sent, and moves a missing figure itself"
    with scenarios, test_tabs {
  play(() => {
    league = open_league(measures: [Definition { ..occupancy, highest: 95 }])
    league.enter_counts(league.ann, 9, 10)
    league.enter_counts(league.bo, 95, 100)
    league.close()
    expect league.ann.client.open_tab("/").attribute("Occupancy", "max") == "9"

    tab = league.cy.client.open_tab("/")
    tab.type("Occupancy", "9010")
    expect tab.texts(css(".slider small, .slider strong, .outcome > *"))
      == ["90.1%", "2nd", "2 points", "1 more"]
  })
}

test "a slider starts at the hotel's own count in each month" with scenarios, test_tabs {
  play(() => {
    league = closed_on_occupancy()
    league.open(march)
    league.enter_counts(league.ann, 150, 200)
    league.close()
    tab = league.ann.client.open_tab("/")
    tab.type("Occupancy", "151")
    tab.type("Month", "February 2027")
    expect tab.value("Occupancy") == "2401"
    expect tab.texts(css(".slider small")) == ["room nights sold: 2,401 of 3,000"]
  })
}

// ## A range that goes below zero

const refund_rate = Definition {
  name: "Refund rate",
  unit: "%",
  better: :lower,
  lowest: -100,
  ratio: Ratio { top: "refunds", bottom: "stays" },
}

test "a hotel that sent nothing is advised no less than zero on a worked-out measure"
    with scenarios, test_tabs {
  play(() => {
    league = open_league(measures: [refund_rate])
    league.enter_counts(league.ann, 0, 500)
    league.enter_counts(league.bo, 0, 400)
    league.close()
    tab = league.cy.client.open_tab("/")
    expect tab.texts(css(".chance p")) == [
      "Missing → 0.0%",
      "Reporting 0.0% draws level with Abbey and Bridge.",
      "Worth 1 point, and joint 1st place overall",
    ]
    tab.type("Refund rate", tab.attribute("Refund rate", "min") else "")
    expect tab.texts(css(".slider strong, .outcome > *"))
      == ["0.0%", "joint 1st", "2 points", "1 more"]

    expect league.ann.client.open_tab("/").texts(css(".margins p"))
      == ["−½ Bridge is already level. This would have cost points: refunds up 1, from 0 to 1"]
  })
}

test "on a typed measure, advice and its slider do go below zero" with scenarios, test_tabs {
  play(() => {
    league = open_league(measures: [Definition { ..refund_rate, ratio: none }])
    league.enter(league.ann, [0])
    league.enter(league.bo, [0])
    league.close()
    tab = league.cy.client.open_tab("/")
    expect tab.texts(css(".chance p")) == [
      "Missing → -0.1%",
      "Reporting -0.1% passes Abbey and Bridge.",
      "Worth 2 points, and 1st place overall",
    ]
    expect tab.attribute("Refund rate", "min") == "-50"
  })
}

test "whatever its range, a worked-out measure's advice and sliders have no minus sign"
    with scenarios, test_tabs {
  set_time_limit(3m)
  play(() => {
    highest: measure.Figure = each(-1, 0, 100)
    definition = Definition { ..refund_rate, better: each(measure.Direction.all), highest }
    league = open_league(measures: [definition, guest_rating])
    if highest >= 0 and each(false, true) {
      league.enter_counts(league.ann, 0, 500)
    } else {
      league.enter(league.ann, [none, 8])
    }

    league.close()
    for manager in [league.ann, league.cy] {
      tab = manager.client.open_tab("/")
      expect not tab.has_text(css(".advice, .margins"), "-")
      expect tab.count(css(".slider input")) == if highest < 0 { 1 } else { 2 }
      if highest < 0 { continue }
      for end in ["min", "max"] {
        tab.type("Refund rate", tab.attribute("Refund rate", end) else "")
        expect not tab.has_text(css(".slider strong"), "-")
      }
    }
  })
}
