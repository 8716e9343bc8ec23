import test_tabs { css }
import server/scenarios
import ../share/measure { complaints, guest_rating, occupancy }
import ./account { as_director }
import ./main { play }

test "a director takes a suggestion, adds a measure, edits it and removes it"
    with scenarios, test_tabs {
  play(() => {
    tab = as_director().open_tab("/measures")
    tab.click("Add Occupancy")
    expect not tab.is_visible("Add Occupancy")
    tab.click("Add a measure")
    tab.type("Name", "Energy")
    tab.type("Precision", "whole numbers")
    tab.type("Highest possible", "2000")
    tab.click("Save")
    tab.click("Edit Energy")
    tab.type("Direction", "Lower is better")
    tab.click("Save")
    expect tab.texts(css(".measure-row small"))
      == ["0 to 100, one decimal place", "0 to 2000, whole numbers"]
    expect tab.texts(css(".measure-row .badge")) == ["Higher is better", "Lower is better"]

    tab.click("Remove Energy")
    tab.click("Remove it")
    expect tab.texts(css(".measure-row strong")) == ["Occupancy"]
  })
}

test "a measure that makes no sense is refused, with the reason" with scenarios, test_tabs {
  play(() => {
    tab = as_director().open_tab("/measures")
    tab.click("Add Occupancy")
    tab.click("Add a measure")
    tab.type("Name", "occupancy")
    tab.click("Save")
    expect tab.is_visible("Another measure already has that name.")
    tab.type("Name", "Energy")
    tab.type("Lowest possible", "100")
    tab.click("Save")
    expect tab.is_visible("The highest possible figure has to be above the lowest.")
    tab.type("Lowest possible", "0.05")
    tab.click("Save")
    expect tab.is_visible("The lowest and highest figures have too many decimal places.")
  })
}

test "a director puts the measures in order" with scenarios {
  play(() => {
    director = as_director()
    ids = [occupancy, guest_rating, complaints].map(it => director.send(Server.measures.add(it)))
    director.send(Server.measures.move(ids[0], ids[2]))
    expect director.send(Server.measures.list()).map(it => it.id) == [ids[1], ids[0], ids[2]]
    director.send(Server.measures.move(ids[1], none))
    expect director.send(Server.measures.list()).map(it => it.id) == [ids[0], ids[2], ids[1]]
  })
}

test "a measure that's moved on the page stays there while it's being saved"
    with scenarios, test_tabs {
  play(() => {
    director = as_director()
    for it in [occupancy, guest_rating] { _ = director.send(Server.measures.add(it)) }
    tab = director.open_tab("/measures")
    tab.set_network(:late_request(5s))
    tab.focus(css("li:first-of-type > button"))
    for key in ["enter", "arrowdown", "enter"] { tab.press(key) }
    expect tab.texts(css(".measure-row strong")) == ["Guest rating", "Occupancy"]
    scenarios.wait(10s)
    expect director.send(Server.measures.list())[0].definition == guest_rating
  })
}
