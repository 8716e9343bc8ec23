// Hotels are in alphabetical order wherever nothing else orders them.
import test_tabs { css }
import server/scenarios
import ../share/suggestions { guest_rating, typed_occupancy }
import ./main { play }
import ./scenes { Posting, february, new_league, new_manager, open_league }

with scenarios, test_tabs

test "hotels that share a place are listed by name, whichever was added first" {
  play(() => {
    postings = ["Castle", "Abbey", "Bridge"].map(hotel => Posting { manager: hotel, hotel })
    league = new_league(measures: [typed_occupancy], postings: postings)
    league.open(february)
    for manager in league.managers { league.enter(manager, [80]) }
    league.close()

    tab = league.managers[1].client.open_tab(each("/table", "/season"))
    expect tab.texts(css(".hotel-name")) == ["Abbey", "Bridge", "Castle"]
    expect tab.texts(css("tbody .place")) == ["=1", "=1", "=1"]
    expect tab.texts(css(".total")) == ["2", "2", "2"]
  })
}

test "tied hotels are in alphabetical order, whatever their capitals and accents" {
  play(() => {
    names = ["Travel Inn", "easyHotel Leeds", "Écluse", "ibis York", "Elm", "Zetland"]
    postings = List.filled_by(names.size, i => Posting { manager: "manager{i}", hotel: names[i] })
    league = new_league(measures: [guest_rating], postings: postings)
    league.open(february)
    for manager in league.managers { league.enter(manager, [8]) }
    in_order: List<Text> = [
      "easyHotel Leeds", "Écluse", "Elm", "ibis York", "Travel Inn", "Zetland",
    ]
    tab = league.director.open_tab("/review")
    tab.click("Provisional table")
    expect tab.texts(css(".hotel-name")) == in_order

    league.close()
    for address in ["/season", "/table"] {
      tab.visit(address)
      expect tab.texts(css(".hotel-name")) == in_order
      expect tab.texts(css("tbody .place")) == ["=1"; 6] and tab.texts(css(".total")) == ["3½"; 6]
    }

    expect tab.texts(css(".podium strong"))
      == ["easyHotel Leeds, Écluse, Elm, ibis York, Travel Inn, and Zetland"]
  })
}

test "advice, the warning on closing and the choice of a hotel are alphabetical too" {
  play(() => {
    league = open_league(measures: [guest_rating])
    (travel, easy) = (
      new_manager(league.director, "di", "Travel Inn"),
      new_manager(league.director, "ed", "easyHotel"),
    )
    for manager in league.managers { league.enter(manager, [9]) }
    desk = league.director.open_tab("/review")
    desk.click("Close February")
    expect desk.has_text(css("dialog"), "easyHotel and Travel Inn will rank last")

    league.enter(league.ann, [7])
    for manager in [travel, easy] { league.enter(manager, [8]) }
    league.close()
    expect league.ann.client.open_tab("/").has_text(css(".chance"), "easyHotel and Travel Inn")

    people = league.director.open_tab("/people")
    people.click("Invite someone")
    hotel_choices = css("dialog label:has(option[value='']) option")
    expect people.texts(hotel_choices)
      == ["No hotel", "Abbey", "Bridge", "Castle", "easyHotel", "Travel Inn"]
  })
}
