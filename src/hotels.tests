import test_tabs { css }
import server/scenarios { TestClient }
import ./account { as_director }
import ./main { play }

pub fn add_hotel(director: TestClient, name: Str, town: Str = "Leeds") -> Text {
  director.send(Server.hotels.add(Details { name, town }))
}

test "a director adds a hotel, renames it, retires it and brings it back"
    with scenarios, test_tabs {
  play(() => {
    tab = as_director().open_tab("/hotels")
    expect tab.is_visible("There are no hotels yet.")
    tab.click("Add a hotel")
    tab.type("Hotel name", "Quayside")
    tab.type("Town or city", "Hull")
    tab.click("Save")
    expect tab.texts(css("tbody td"))[..3] == ["Quayside", "Hull", "Competing"]

    tab.click("Edit Quayside")
    tab.type("Hotel name", "Dockside")
    tab.click("Save")
    tab.click("Retire Dockside")
    tab.click("Retire it")
    expect tab.texts(css("tbody td"))[..3] == ["Dockside", "Hull", "Retired"]
    tab.click("Bring back Dockside")
    expect tab.is_visible("Competing")
  })
}

test "two hotels can't share a name" with scenarios, test_tabs {
  play(() => {
    director = as_director()
    _ = (add_hotel(director, "Quayside"), add_hotel(director, "Airport"))
    tab = director.open_tab("/hotels")
    tab.click(each("Add a hotel", "Edit Airport"))
    tab.type("Hotel name", " quayside")
    tab.type("Town or city", "Hull")
    tab.click("Save")
    expect tab.is_visible("Another hotel already has that name.")
  })
}
