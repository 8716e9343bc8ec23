import test_tabs { css }
import server/scenarios { wait }
import ./account { as_director }
import ./main { play }
import ./scenes { february, march, new_league }
import ./people

test "a director opens last month, sees its due date pass, and moves it" with scenarios, test_tabs {
  set_time_limit(120s)
  play(() => {
    tab = new_league().director.open_tab("/")
    expect tab.texts(css("li small")) == ["3 chosen", "3 competing", "3 of 3 hotels covered"]
    tab.type("Figures due by", "2027-03-01")
    tab.click("Open the month")
    expect tab.is_visible("February 2027") and tab.is_visible("Figures are due by Mar 1, 2027.")
    tab.hide()
    wait(16h)
    tab.show()
    expect tab.is_visible("Figures were due by Mar 1, 2027.")

    tab.click("Month options")
    tab.click("Change the due date")
    tab.type("Figures due by", "2027-01-31")
    tab.click("Save")
    expect tab.is_visible("Figures can't be due before February 2027 begins.")
    tab.type("Figures due by", "2027-03-05")
    tab.click("Save")
    expect tab.is_visible("Figures are due by Mar 5, 2027.")
  })
}

test "a hotel whose manager has been disabled doesn't count as covered" with scenarios {
  play(() => {
    league = new_league()
    league.director.send(Server.people.set_disabled(league.ann.id, true))
    expect league.director.send(Server.months.setup()).hotels_with_managers == 2
  })
}

test "an empty league can't open a month" with scenarios, test_tabs {
  play(() => {
    tab = as_director().open_tab("/")
    tab.click("Open the month")
    expect tab.is_visible("A league needs at least one measure and two hotels.")
  })
}

test "a month opens only once it has begun, and while no other is open" with scenarios {
  play(() => {
    league = new_league()
    expect league.open(YearMonth { year: 2027, month: 4 }) fails e
      and e.message == "April 2027 hasn't begun yet."
    league.open(march)
    expect league.open(february) fails e and e.message == "March 2027 is already open."
  })
}
