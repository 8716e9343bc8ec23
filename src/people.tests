import test_tabs { css }
import server/scenarios { TestClient, anonymous, checkpoint }
import ./account { as_director, mailed_code, signed_in }
import ./hotels { add_hotel }
import ./main { play }
import ./people
import ./reset

// Returns someone whom the director has invited, and their account's id.
pub fn invited(name: Str, job: Job = Job {}) -> (TestClient, Text) {
  (director, since) = (as_director(), checkpoint())
  director.send(Server.people.invite(Invitation { name, email: "{name}@example.com", job }))
  anonymous().send(Server.reset.set_password(mailed_code(name, since), "a-password"))
  (signed_in(name), id_of(director, name))
}

pub fn id_of(director: TestClient, name: Str) -> Text {
  everyone = director.send(Server.people.list())
  copy (everyone.first_where(it => it.email == "{name}@example.com") else panic("not listed")).id
}

test "a director invites a manager, moves them, promotes them and disables them"
    with scenarios, test_tabs {
  play(() => {
    director = as_director()
    (abbey, bridge) = (add_hotel(director, "Abbey"), add_hotel(director, "Bridge"))
    (tab, since) = (director.open_tab("/people"), checkpoint())
    tab.click("Invite someone")
    tab.type("Their name", "Ann")
    tab.type("Their email", "ann@example.com")
    tab.type("Their hotel", "Abbey")
    tab.click("Send invitation")
    expect tab.texts(css("tbody td"))[..4]
      == ["Ann", "ann@example.com", "Manager of Abbey", "Invited"]
    anonymous().send(Server.reset.set_password(mailed_code("ann", since), "a-password"))
    ann = signed_in("ann")
    expect ann.send(Server.account.me()).hotel_id == abbey
    expect ann.send(Server.people.list()) fails e and e.kind is :forbidden

    change_anns_job(tab, "Their hotel", "Bridge")
    expect ann.send(Server.account.me()).hotel_id == bridge

    change_anns_job(tab, "Their role", "Regional director")
    expect ann.send(Server.account.me()).hotel_id is none
    expect ann.send(Server.people.list()).size == 2

    tab.click("Options for Ann")
    tab.click("Disable account")
    expect ann.send(Server.account.me()) fails e and e.kind is :signed_out
  })
}

fn change_anns_job(tab: test_tabs.BrowserTab, field: Str, choice: Str) {
  tab.click("Options for Ann")
  tab.click("Change job")
  tab.type(field, choice)
  tab.click("Save")
}

test "an invitation can be sent again, and its link ends when it's withdrawn"
    with scenarios, test_tabs {
  play(() => {
    director = as_director()
    director.send(Server.people.invite(Invitation {
      name: "Ann",
      email: "ann@example.com",
      job: Job {},
    }))

    scenarios.wait(1h)
    (tab, since) = (director.open_tab("/people"), checkpoint())
    tab.click("Options for Ann")
    tab.click("Send a new link")
    code = mailed_code("ann", since)
    tab.click("Options for Ann")
    tab.click("Withdraw invitation")
    expect not tab.is_visible("Ann")
    expect anonymous().send(Server.reset.set_password(code, "a-password")) fails _
  })
}

test "a director can disable another, even the first, but not themselves" with scenarios {
  play(() => {
    ((ann, ann_id), first) = (invited("ann", job: Job { role: :director }), as_director())
    ann.send(Server.people.set_disabled(id_of(ann, "director"), true))
    expect first.send(Server.people.list()) fails e and e.kind is :signed_out
    expect ann.send(Server.people.set_disabled(ann_id, true)) fails e and e.kind is :forbidden
  })
}
