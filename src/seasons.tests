import test_tabs { css }
import server/scenarios
import ../share/suggestions { guest_rating, typed_occupancy }
import ./hotels
import ./main { play }
import ./scenes {
  Posting, february, january, league_with_history, march, new_league, new_manager, open_league,
}

test "a season adds up its own year's months, and keeps a retired hotel's points"
    with scenarios, test_tabs {
  play(() => {
    league = league_with_history()
    league.director.send(Server.hotels.set_retired(league.cy.hotel_id, true))
    for month in [YearMonth { year: 2026, month: 12 }, march] {
      league.open(month)
      league.enter(league.bo, [70, 7, 3])
      league.close()
    }

    tab = league.ann.client.open_tab("/season")
    expect tab.texts(css("th")) == ["Hotel", "Points", "Jan", "Feb", "Mar"]
    expect tab.texts(css(".hotel-name")) == ["Bridge", "Abbey", "Castle"]
    expect tab.texts(css(".total")) == ["18", "17½", "9½"]
    expect tab.texts(css(".points")).join(" ") == "4½ 7½ 6 9 5½ 3 4½ 5 —"
    expect tab.texts(css(".winner")) == ["7½", "6", "9"]
    bar = tab.attribute(css("tr:has(.own-hotel) .lead span"), "style") else ""
    expect bar.contains("97%")

    tab.type("Year", "2026")
    expect tab.texts(css(".total")) == ["6", "3"]
    tab.visit("/season?year=2020")
    expect tab.is_visible("No month of 2020 has been closed.")
  })
}

test "hotels that share a place are listed by name, whichever was added first"
    with scenarios, test_tabs {
  play(() => {
    postings = ["Castle", "Abbey", "Bridge"].map(hotel => Posting { manager: hotel, hotel })
    league = new_league(measures: [typed_occupancy], postings: postings)
    league.open(february)
    for manager in league.managers { league.enter(manager, [80]) }
    league.close()

    tab = league.managers[1].client.open_tab(each("/table", "/season"))
    expect tab.texts(css(".hotel-name")) == ["Abbey", "Bridge", "Castle"]
    expect tab.texts(css("tbody .place")) == ["=1", "=1", "=1"]
    expect tab.texts(css(".total")) == ["2", "2", "2"]
  })
}

test "tied hotels are in alphabetical order, whatever their capitals and accents"
    with scenarios, test_tabs {
  play(() => {
    names = ["Travel Inn", "easyHotel Leeds", "Écluse", "ibis York", "Elm", "Zetland"]
    postings = List.filled_by(names.size, i => Posting { manager: "manager{i}", hotel: names[i] })
    league = new_league(measures: [guest_rating], postings: postings)
    league.open(february)
    for manager in league.managers { league.enter(manager, [8]) }
    in_order: List<Text> = [
      "easyHotel Leeds", "Écluse", "Elm", "ibis York", "Travel Inn", "Zetland",
    ]
    tab = league.director.open_tab("/review")
    tab.click("Provisional table")
    expect tab.texts(css(".hotel-name")) == in_order

    league.close()
    for address in ["/season", "/table"] {
      tab.visit(address)
      expect tab.texts(css(".hotel-name")) == in_order
      expect tab.texts(css("tbody .place")) == ["=1"; 6] and tab.texts(css(".total")) == ["3½"; 6]
    }

    expect tab.texts(css(".podium strong"))
      == ["easyHotel Leeds, Écluse, Elm, ibis York, Travel Inn, and Zetland"]
  })
}

test "advice, the warning on closing and the choice of a hotel are alphabetical too"
    with scenarios, test_tabs {
  play(() => {
    league = open_league(measures: [guest_rating])
    (travel, easy) = (
      new_manager(league.director, "di", "Travel Inn"),
      new_manager(league.director, "ed", "easyHotel"),
    )
    for manager in league.managers { league.enter(manager, [9]) }
    desk = league.director.open_tab("/review")
    desk.click("Close February")
    expect desk.has_text(css("dialog"), "easyHotel and Travel Inn will rank last")

    league.enter(league.ann, [7])
    for manager in [travel, easy] { league.enter(manager, [8]) }
    league.close()
    expect league.ann.client.open_tab("/").has_text(css(".chance"), "easyHotel and Travel Inn")

    people = league.director.open_tab("/people")
    people.click("Invite someone")
    hotel_choices = css("dialog label:has(option[value='']) option")
    expect people.texts(hotel_choices)
      == ["No hotel", "Abbey", "Bridge", "Castle", "easyHotel", "Travel Inn"]
  })
}

fn row(id: Str, name: Str, half_points: Int) -> Standing {
  place = Place { number: 1, is_shared: false }
  Standing { id, name, town: "Leeds", place, half_points, scores: [] }
}

test "hotels that tie over a season share a place, under their latest names" {
  rows = add_up([
    (january, [row("a", "Abbey", 6), row("b", "Bridge", 4), row("c", "Castle", 2)]),
    (february, [row("b", "Bridge", 6), row("a", "Priory", 4), row("d", "Abbey", 3)]),
  ])
  expect rows.map(it => "{it.place.words()} {it.name} {it.half_points} in {it.finishes.size}") == [
    "joint 1st Bridge 10 in 2",
    "joint 1st Priory 10 in 2",
    "3rd Abbey 3 in 1",
    "4th Castle 2 in 1",
  ]
}
