import test_tabs { css }
import server/scenarios
import ../share/measure { Multiplier, Ratio }
import ../share/suggestions { guest_rating, occupancy, typed_complaints, typed_occupancy }
import ./account { as_director }
import ./hotels
import ./main { play }
import ./scenes { open_league }

test "a director takes a suggestion, adds a measure, edits it and removes it"
    with scenarios, test_tabs {
  play(() => {
    tab = as_director().open_tab("/measures")
    tab.click("Add Occupancy")
    expect not tab.is_visible("Add Occupancy")
    tab.click("Add a measure")
    tab.type("Name", "Energy")
    tab.type("Precision", "whole numbers")
    tab.type("Highest possible", "2000")
    tab.click("Save")
    tab.click("Edit Energy")
    tab.type("Direction", "Lower is better")
    tab.click("Save")
    expect tab.texts(css(".measure-row small")) == [
      "0 to 100, one decimal place",
      "room nights sold × 100 ÷ room nights available",
      "0 to 2000, whole numbers",
    ]
    expect tab.texts(css(".measure-row .badge")) == ["Higher is better", "Lower is better"]

    tab.click("Remove Energy")
    tab.click("Remove it")
    expect tab.texts(css(".measure-row strong")) == ["Occupancy"]
  })
}

test "the suggested occupancy and complaints are worked out from counts" with scenarios, test_tabs {
  play(() => {
    tab = as_director().open_tab("/measures")
    for name in ["Complaints per 100 stays", "Guest rating"] { tab.click("Add {name}") }
    expect tab.texts(css(".measure-row small"))
      == ["0 to 100, one decimal place", "complaints × 100 ÷ stays", "1 to 10, one decimal place"]
  })
}

test "a measure that makes no sense is refused, with the reason" with scenarios, test_tabs {
  play(() => {
    tab = as_director().open_tab("/measures")
    tab.click("Add Occupancy")
    tab.click("Add a measure")
    tab.type("Name", "occupancy")
    tab.click("Save")
    expect tab.is_visible("Another measure already has that name.")
    tab.type("Name", "Energy")
    tab.type("Lowest possible", "100")
    tab.click("Save")
    expect tab.is_visible("The highest possible figure has to be above the lowest.")
    tab.type("Lowest possible", "0.05")
    tab.click("Save")
    expect tab.is_visible("The lowest and highest figures have too many decimal places.")
  })
}

test "a director puts the measures in order" with scenarios {
  play(() => {
    director = as_director()
    ids = [typed_occupancy, guest_rating, typed_complaints].map(
      it => director.send(Server.measures.add(it))
    )
    director.send(Server.measures.move(ids[0], ids[2]))
    expect director.send(Server.measures.list()).map(it => it.id) == [ids[1], ids[0], ids[2]]
    director.send(Server.measures.move(ids[1], none))
    expect director.send(Server.measures.list()).map(it => it.id) == [ids[0], ids[2], ids[1]]
  })
}

test "a measure that's moved on the page stays there while it's being saved"
    with scenarios, test_tabs {
  play(() => {
    director = as_director()
    for it in [typed_occupancy, guest_rating] { _ = director.send(Server.measures.add(it)) }
    tab = director.open_tab("/measures")
    tab.set_network(:late_request(5s))
    tab.focus(css("li:first-of-type > button"))
    for key in ["enter", "arrowdown", "enter"] { tab.press(key) }
    expect tab.texts(css(".measure-row strong")) == ["Guest rating", "Occupancy"]
    scenarios.wait(10s)
    expect director.send(Server.measures.list())[0].definition == guest_rating
  })
}

test "a measure can't be narrowed past a figure that has been sent" with scenarios {
  play(() => {
    league = open_league()
    league.ann.send([80.5, 8, 2])
    narrower = each(
      Definition { ..typed_occupancy, highest: 80 },
      Definition { ..typed_occupancy, precision: :whole },
    )
    expect league.redefine(narrower) fails e
      and e.message.starts_with("Abbey has already sent 80.5%")
  })
}

test "a retired hotel's figure stops a measure being narrowed too, but only past that figure"
    with scenarios {
  play(() => {
    league = open_league()
    league.enter(league.ann, [80.5, 8, 2])
    league.director.send(Server.hotels.set_retired(league.ann.hotel_id, true))
    expect league.redefine(Definition { ..typed_occupancy, highest: 80.4 }) fails e
      and e.message.starts_with("Abbey has already sent 80.5%")
    just_enough = league.redefining(Definition { ..typed_occupancy, highest: 80.5 })
    expect league.director.send(just_enough).highest == 80.5
  })
}

// ## Measures that are worked out

pub fn occupancy_with(
  top: Str = "room nights sold",
  bottom: Str = "room nights available",
  multiplier: Multiplier = :hundred,
) -> Definition {
  Definition { ..occupancy, ratio: Ratio { top, bottom, multiplier } }
}

// Each changes how a figure is worked out.
pub fn new_formulas() -> List<Definition> {
  [
    typed_occupancy,
    occupancy_with(multiplier: :one),
    Definition { ..occupancy, precision: :hundredths },
  ]
}

test "how a figure is worked out can't change while any report has one" with scenarios {
  play(() => {
    league = open_league(measures: [occupancy])
    league.ann.send_counts(2400, 3000)
    match each(0..4) {
      0 => {}
      1 => league.director.send(league.approving(league.ann))
      2 => league.director.send(Server.review.send_back(league.submission(league.ann), "No"))
      else => league.director.send(Server.hotels.set_retired(league.ann.hotel_id, true))
    }

    for definition in new_formulas() {
      expect league.redefine(definition) fails e
        and e.message.starts_with("Abbey has already sent 2,400 of 3,000, so how it's worked out")
    }
  })
}

test "a typed figure stops a switch to counts, until it's taken back" with scenarios {
  play(() => {
    league = open_league(measures: [typed_occupancy, guest_rating])
    league.ann.send([80, 8])
    expect league.redefine(occupancy) fails e
      and e.message.starts_with("Abbey has already sent 80.0%, so how it's worked out")
    league.enter(league.ann, [none, 8])
    league.redefine(occupancy)
    expect league.ann.report().status == :approved
  })
}

test "a range can't be narrowed past a figure as it was before rounding" with scenarios {
  play(() => {
    league = open_league(measures: [occupancy])
    league.enter_counts(league.ann, 2401, 3000)
    league.enter_counts(league.bo, 2399, 3000)
    expect league.redefine(Definition { ..occupancy, highest: 80 }) fails e
      and e.message.starts_with("Abbey has already sent 2,401 of 3,000, which wouldn't fit.")
    expect league.redefine(Definition { ..occupancy, lowest: 80 }) fails e
      and e.message.starts_with("Bridge has already sent 2,399 of 3,000, which wouldn't fit.")
    league.redefine(Definition { ..occupancy, lowest: 79.9, highest: 80.1 })
    expect league.ann.report().status == :approved
  })
}

test "renaming a count ends the approvals of its figures" with scenarios {
  play(() => {
    league = open_league(measures: [occupancy])
    league.enter_counts(league.ann, 2401, 3000)
    league.redefine(each(occupancy_with(top: "rooms let"), occupancy_with(bottom: "rooms")))
    expect league.ann.report().status == :waiting
    league.director.send(league.approving(league.ann))
    expect league.close() succeeds
  })
}

test "a director has a measure worked out from counts, and switches it back"
    with scenarios, test_tabs {
  play(() => {
    director = as_director()
    tab = director.open_tab("/measures")
    tab.click("Add a measure")
    tab.type("Name", "Lost keys")
    tab.click("Work it out from two counts")
    tab.type("Top count", "keys lost")
    tab.type("Bottom count", " ")
    tab.click("Save")
    expect tab.count(css(".field-error")) == 1 and director.send(Server.measures.list()).is_empty()
    tab.type("Bottom count", "stays")
    tab.type("Multiplier", "1,000")
    tab.click("Save")
    expect tab.texts(css(".measure-row small"))
      == ["0 to 100, one decimal place", "keys lost × 1,000 ÷ stays"]

    tab.click("Edit Lost keys")
    tab.type("Multiplier", "1")
    tab.click("Save")
    expect tab.is_visible("keys lost ÷ stays")

    tab.click("Edit Lost keys")
    tab.click("Work it out from two counts")
    tab.click("Save")
    expect director.send(Server.measures.list())[0].definition.ratio is none
  })
}
