import test_tabs { css }
import server/scenarios
import ../share/measure { Definition, Figure }
import ../share/suggestions { guest_rating, occupancy }
import ./main { play }
import ./measures
import ./people { Job, invited }
import ./scenes { january, new_league, open_league }
import ./hotels

test "a manager sends figures, with one left blank, and corrects them" with scenarios, test_tabs {
  play(() => {
    ann = open_league().ann
    tab = ann.client.open_tab("/figures")
    expect tab.is_visible("Abbey, February 2027") and tab.is_visible("Not sent")
    tab.type("Occupancy", "78.50%")
    tab.type("Complaints per 100 stays", "0")
    tab.click("Send for approval")
    expect tab.is_visible("In review")
    expect ann.report().sheet.entries.map(it => it.typed) == ["78.5", "", "0"]

    tab.type("Occupancy", "")
    tab.type("Guest rating", "8")
    tab.click("Send for approval")
    expect ann.report().sheet.entries.map(it => it.typed) == ["", "8", "0"]
  })
}

test "a figure that can't be right is refused, and what was typed stays" with scenarios, test_tabs {
  play(() => {
    tab = open_league().ann.client.open_tab("/figures")
    tab.click("Send for approval")
    expect tab.is_visible("Enter at least one figure.")
    for typed in ["85", "0.9", "8.25", "good"] {
      tab.type("Guest rating", typed)
      tab.click("Send for approval")
      expect tab.texts(css(".figure-field .field-error"))
        == ["Guest rating takes 1 to 10, one decimal place."]
      expect tab.value("Guest rating") == typed and tab.is_visible("Not sent")
    }
  })
}

const profit = Definition {
  name: "Profit",
  unit: "£",
  precision: :hundredths,
  lowest: -20_000,
  highest: 20_000,
}

test "a figure is accepted as the tables write it" with scenarios, test_tabs {
  play(() => {
    league = open_league()
    id = league.director.send(Server.measures.add(profit))
    tab = league.ann.client.open_tab("/figures")
    cases: [(Str, Figure)] = [
      ("£1,234.50", 1234.5),
      ("-£3.00", -3),
      ("1,234.5", 1234.5),
      ("£-3", -3),
      ("-£12,500.00", -12_500),
      ("1,500", 1500),
    ]
    for (typed, figure) in cases {
      tab.type("Profit", typed)
      tab.click("Send for approval")
      expect tab.texts(css(".field-error")) == []
      expect league.submission(league.ann).value.figures.get(id) == figure
    }
  })
}

test "a comma that doesn't separate thousands is refused, with the reason"
    with scenarios, test_tabs {
  play(() => {
    league = open_league()
    _ = league.director.send(Server.measures.add(profit))
    tab = league.ann.client.open_tab("/figures")
    for (mistakes, reason) in [
      (
        ["8,5", "12,34", "0,085", "1234,567", ",500", "1.234,50"][..],
        "Decimals take a point, as in 8.5. A comma only separates thousands, as in 1,500.",
      ),
      (["£20,000.01", "-£-3", "€1,234"][..], "Profit takes -20000 to 20000, two decimal places."),
    ] {
      for typed in mistakes {
        tab.type("Profit", typed)
        tab.click("Send for approval")
        expect tab.texts(css(".figure-field .field-error")) == [reason]
        expect tab.value("Profit") == typed and league.ann.report().status is none
      }
    }
  })
}

test "there's nothing to fill in until a month is open" with scenarios, test_tabs {
  play(() => {
    expect new_league().ann.client.open_tab("/figures").is_visible("No month is open")
  })
}

test "nobody but its own manager can send a hotel's figures" with scenarios {
  play(() => {
    league = open_league()
    call = league.ann.sending([80, 8, 2])
    for other in [copy league.bo.client, copy league.director, invited("di").0] {
      expect other.send(call) fails e
        and e.message == "Only that hotel's own manager can enter its figures."
    }

    league.director.send(Server.hotels.set_retired(league.ann.hotel_id, true))
    expect league.ann.client.send(call) fails e and e.kind is :forbidden
  })
}

test "a manager who has been moved can't send the old hotel's figures for the new one"
    with scenarios {
  play(() => {
    league = open_league()
    call = league.ann.sending([80, 8, 2])
    move = Edit.of(Job { hotel_id: league.ann.hotel_id }, Job { hotel_id: league.bo.hotel_id })
    _ = league.director.send(Server.people.set_job(league.ann.id, move))
    expect league.ann.client.send(call) fails e and e.kind is :forbidden
    expect league.bo.report().status is none
  })
}

test "figures are accepted after their due date" with scenarios {
  play(() => {
    league = new_league()
    league.director.send(Server.months.open(january, january.last_day()))
    league.enter(league.ann, [80, 8, 2])
    expect league.ann.report().status == :approved
  })
}

// ## Counts

pub const sold = "Occupancy: room nights sold"
const available = "Occupancy: room nights available"

pub fn type_counts(tab: test_tabs.BrowserTab, top: Str, bottom: Str) {
  tab.type(sold, top)
  tab.type(available, bottom)
}

test "a manager enters two counts, and sees the figure while typing" with scenarios, test_tabs {
  play(() => {
    league = open_league(measures: [occupancy])
    tab = league.ann.client.open_tab("/figures")
    tab.type(sold, "1,601")
    expect tab.texts(css("output")) == ["—"]
    for (top, bottom, shown) in [
      ("1,601", "2,000", "80.1%"),
      ("0", "3,000", "0.0%"),
      ("1,000,000,000", "1,000,000,000", "100.0%"),
    ] {
      type_counts(tab, top, bottom)
      expect tab.texts(css("output")) == [shown]
      tab.click("Send for approval")
      sent = league.submission(league.ann).value
      expect sent.counts.values().map(it => it.words()) == ["{top} of {bottom}"]
      expect sent.figures.values().map(it => occupancy.show(it)) == [shown]
    }

    tab.reload()
    expect tab.value(sold) == "1000000000" and tab.texts(css("output")) == ["100.0%"]
  })
}

test "counts that can't be right are refused beside their measure, and the typing stays"
    with scenarios, test_tabs {
  play(() => {
    ann = open_league(measures: [guest_rating, occupancy]).ann
    tab = ann.client.open_tab("/figures")
    tab.type("Guest rating", "8")
    bad_top = "Enter room nights sold as a whole number from 0 to 1,000,000,000."
    bad_bottom = "Enter room nights available as a whole number from 1 to 1,000,000,000."
    for (top, bottom, reason) in [
      ("3,001", "3,000", "3,001 of 3,000 gives a figure outside the range of 0 to 100."),
      ("0", "0", bad_bottom),
      ("5", "", "Enter room nights available too, or leave both counts blank."),
      ("", "5", "Enter room nights sold too, or leave both counts blank."),
      ("2.5", "10", bad_top),
      ("-1", "10", bad_top),
      ("1", "1,000,000,001", bad_bottom),
    ] {
      type_counts(tab, top, bottom)
      tab.click("Send for approval")
      expect tab.texts(css("[aria-label=Occupancy] .field-error")) == [reason]
      expect [tab.value(sold), tab.value(available)] == [top, bottom]
      expect tab.texts(css("output")) == ["—"] and ann.report().status is none
    }

    type_counts(tab, "", "")
    tab.type("Guest rating", "")
    tab.click("Send for approval")
    expect tab.is_visible("Enter at least one figure.")
    tab.type("Guest rating", "8")
    tab.click("Send for approval")
    expect ann.report().sheet.entries.map(it => it.typed + it.top + it.bottom) == ["8", ""]
  })
}
