// Clicks through README.md's example. test/readme_steps.mjs runs its commands on the built server.
import test_tabs { css, open_tab }
import server/scenarios { checkpoint }
import ./account { mailed_code, sign_in_by_form }
import ./main { play }

// Each manager, their hotel, and the room nights that it sold.
const managers: [(Str, Str, Str)] = [("Ann", "Abbey", "800"), ("Bo", "Bridge", "807")]

test "README.md's example leads from an empty league to its table and its advice"
    with scenarios, test_tabs {
  set_time_limit(3m)
  play(() => {
    (desk, since) = (open_tab("/"), checkpoint())
    sign_in_by_form(desk, "director", "a-password")
    desk.click("Measures")
    for name in ["Occupancy", "Room turnaround"] { desk.click("Add {name}") }

    desk.click("Hotels")
    for (_, hotel, _) in managers {
      desk.click("Add a hotel")
      desk.type("Hotel name", hotel)
      desk.type("Town or city", "Leeds")
      desk.click("Save")
    }

    desk.click("People")
    for (name, hotel, _) in managers {
      desk.click("Invite someone")
      desk.type("Their name", name)
      desk.type("Their email", "{name.lower_ascii()}@example.com")
      desk.type("Their hotel", hotel)
      desk.click("Send invitation")
    }

    desk.click("Review")
    desk.click("Open the month")

    private = open_tab("/", browser: "private")
    for (name, _, sold) in managers {
      private.visit("/reset#{mailed_code(name.lower_ascii(), since)}")
      private.type("Password", "their-own-password")
      private.click("Set password")
      private.click("Sign in with it")
      sign_in_by_form(private, name.lower_ascii(), "their-own-password")
      private.click("Figures")
      private.type("Occupancy: room nights sold", sold)
      private.type("Occupancy: room nights available", "1,000")
      private.type("Room turnaround", "30")
      private.click("Send for approval")
    }

    scenarios.wait(2s)
    for (_, hotel, _) in managers { desk.click("Approve {hotel}") }
    desk.click("Close February")
    desk.click("Close and publish")
    expect desk.texts(css("tbody :is(.place, .hotel-name, .total, .figure)")).join(" | ")
      == "1 | Bridge | 3½ | 80.7% | 30 min | 2 | Abbey | 2½ | 80.0% | 30 min"
    expect desk.texts(css(".points")) == ["2", "1½", "1", "1½"]

    desk.click(css("a", text: "Abbey"))
    expect desk.texts(css(".chance h3, .chance p")) == [
      "Occupancy",
      "80.0% → 80.8%",
      "room nights sold: 8 more, 808 instead of 800. That gives 80.8%, which passes Bridge.",
      "Worth 1 point, and 1st place overall",
    ]
  })
}
