import test_tabs { css }
import server/scenarios
import ../share/measure { Definition, counted_occupancy }
import ./main { play }
import ./scenes { february, league_in, league_on, league_with_history, march, new_manager }

test "a manager starts at their nearest point, and their nearest threat" with scenarios, test_tabs {
  play(() => {
    tab = league_with_history().ann.client.open_tab("/")
    expect tab.texts(css(".position dd"))
      == ["2nd", "Down 1", "5½", "of a possible 9", "2", "Bridge is 1st", "½", "Castle is 3rd"]
    expect tab.texts(css(".chance h3, .chance p")) == [
      "Occupancy",
      "80.0% → 80.5%",
      "0.5 percentage points more passes Bridge.",
      "Worth 1 point, and joint 1st place overall",
    ]
    expect tab.texts(css(".threat h3, .threat p"))
      == ["Complaints per 100 stays", "2.0 vs 2.0", "Bridge is already level.", "½ point at risk"]
    expect tab.texts(css(".result p"))
      == ["80.0% 3rd · 1 point", "8.0 2nd · 2 points", "2.0 joint 1st · 2½ points"]
    expect tab.texts(css(".margins p")) == [
      "+1 0.5 percentage points more passes Bridge",
      "+1 0.6 more passes Bridge",
      "−1 Castle is 0.1 behind",
      "+½ 0.1 less passes Bridge",
      "−½ Bridge is already level",
    ]

    tab.type("Month", "January 2027")
    expect tab.is_visible("Nothing left to gain")
      and tab.is_visible("Bridge is 5.0 percentage points behind.")
  })
}

test "a gap between percentages is in percentage points" with scenarios, test_tabs {
  play(() => {
    league = league_on([Definition { name: "Direct bookings", unit: "%", precision: :whole }])
    league.enter(league.ann, [38])
    league.enter(league.bo, [42])
    league.close()
    expect league.ann.client.open_tab("/").is_visible("5 percentage points more passes Bridge.")
    expect league.bo.client.open_tab("/").is_visible("Abbey is 4 percentage points behind.")
  })
}

test "each track runs from the worst figure to the best" with scenarios, test_tabs {
  play(() => {
    ann = league_with_history().ann
    tab = ann.client.open_tab("/hotel/{ann.hotel_id}?month=2027-01")
    expect tab.texts(css(".ends small")) == ["60.0%", "75.0%", "7.0", "9.0", "3.0", "1.0"]
    for (label, percent) in [
      ("Bridge: 70.0%", 66), ("Castle: 8.0", 50), ("Abbey: 1.0", 100), ("Bridge: 3.0", 0),
    ] {
      expect (tab.attribute(css("[aria-label='{label}']"), "style") else "").contains(" {percent}%")
    }
  })
}

test "a hotel with a missing figure is told what to report" with scenarios, test_tabs {
  play(() => {
    tab = league_with_history().director.open_tab("/table")
    tab.click("Castle")
    expect tab.texts(css(".position dd"))[4..] == ["½", "Abbey is 2nd"]
    expect tab.texts(css(".margins p")).last() == "+2 Reporting 1.9 passes Abbey and Bridge"
  })
}

test "any figure passes a rival that sent none either" with scenarios, test_tabs {
  play(() => {
    league = league_in(february)
    league.enter(league.bo, [70, 7, 3])
    league.close()
    tab = league.ann.client.open_tab("/")
    expect tab.texts(css(".chance p")) == [
      "Missing → any figure",
      "Reporting any figure passes Castle.",
      "Worth ½ point, and 2nd place overall",
    ]
    expect tab.is_visible("No lead to defend")
  })
}

test "only the worst figure draws level with a rival that has it" with scenarios, test_tabs {
  play(() => {
    league = league_in(february)
    league.enter(league.bo, [0, 7, 3])
    league.close()
    expect league.ann.client.open_tab("/").texts(css(".chance p"))[..2]
      == ["Missing → 0.0%", "Reporting 0.0% passes Castle, and draws level with Bridge."]
  })
}

test "a hotel that has just joined has no results, and is asked for its figures"
    with scenarios, test_tabs {
  play(() => {
    league = league_with_history()
    league.open(march)
    di = new_manager(league.director, "di", "Dale")
    expect di.client.send(Server.scorecards.of_hotel(di.hotel_id, february)) fails e
      and e.message == "That hotel didn't compete in February 2027."
    tab = di.client.open_tab("/")
    expect tab.is_visible("No results yet")
    tab.click("Enter figures")
    expect tab.is_visible("Dale, March 2027")
  })
}

test "the sliders replay the month with several changes together" with scenarios, test_tabs {
  play(() => {
    tab = league_with_history().ann.client.open_tab("/")
    outcome = css(".outcome > *")
    tab.type("Occupancy", "8050")
    expect tab.texts(outcome) == ["joint 1st", "6½ points", "1 more"]
    tab.type("Complaints per 100 stays", "190")
    expect tab.texts(outcome) == ["1st", "7 points", "1½ more"]
    expect tab.texts(css(".slider strong")) == ["80.5%", "8.0", "1.9"]

    tab.click("Reset")
    tab.type("Guest rating", "780")
    expect tab.texts(outcome) == ["3rd", "4½ points", "1 fewer"]
    tab.type("Month", "January 2027")
    expect tab.texts(outcome) == ["1st", "9 points", "Just as it scored"]
  })
}

// ## Counts

test "a hotel's approved counts are on its scorecard, also after a restart"
    with scenarios, test_tabs {
  play(() => {
    league = league_on([counted_occupancy])
    league.enter_counts(league.ann, 2400, 3000)
    league.enter_counts(league.ann, 2401, 3000)
    league.enter_counts(league.bo, 0, 3000)
    league.close()
    scenarios.kill()
    scenarios.start([])

    tab = league.bo.client.open_tab("/")
    result = css(".result p, .counts")
    expect tab.texts(result) == ["0.0% 2nd · 2 points", "0 of 3,000"]
    tab.visit("/hotel/{league.ann.hotel_id}")
    expect tab.texts(result) == ["80.0% 1st · 3 points", "2,401 of 3,000"]
    tab.visit("/hotel/{league.cy.hotel_id}")
    expect tab.texts(result) == ["Missing 3rd · 1 point"]
  })
}
