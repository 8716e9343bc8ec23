import calls { Edit, ExportCall, Seen }
import test_tabs { css }
import server/access_test { Customer }
import server/scenarios { TestClient, anonymous }
import server/two_worlds
import ../share/measure { Definition, Figure }
import ../share/suggestions { complaints, guest_rating, occupancy, typed_complaints }
import ./account { as_director }
import ./main { play }
import ./measures
import ./months
import ./people { Invitation, Job, invited }
import ./scenes { League, due, february, march, new_manager, open_league }
import ./reports
import ./review
import ./closing
import ./tables
import ./scorecards
import ./hotels
import ./seasons

// This fails if a manager can see or change what's a rival's, or use what's only for directors. It
// finds each export by itself.
test "each route keeps users apart" with scenarios {
  set_time_limit(5m)
  access_test.run(play_in_march, set_up_users, [
    :shared("/_calls/reset/*"),

    // The whole league sees a month once it's closed.
    :shared("/_calls/tables/* /_calls/scorecards/* /_calls/seasons/*"),
  ])
}

test "a manager who opens a director's screen is told so" with scenarios, test_tabs {
  play(() => {
    tab = open_league().ann.client.open_tab("/")
    for path in ["review", "measures", "hotels", "people"] {
      tab.visit("/{path}")
      expect tab.texts(css("h1")) == ["You don't have permission to do that."]
    }
  })
}

// Each of the next tests plays a scene twice, changing only a secret, and fails if any route then
// sends an outsider something different.
test "a rival can't tell that a hotel has sent figures, or what they are" with scenarios {
  set_time_limit(5m)
  two_worlds.run(play, worlds => {
    league = league_in_march()
    call = league.ann.sending([80, 8, 2], note: "The lift broke")
    outsiders = [copy league.bo.client, anonymous()]
    _ = worlds.secretly(
      owner: league.ann.client,
      outsiders: outsiders,
      () => league.ann.client.post_call(call),
    )
    for outsider in outsiders { pry(league, outsider) }
  })
}

test "a rival learns nothing of a hotel's counts, even once they're approved" with scenarios {
  set_time_limit(5m)
  two_worlds.run(play, worlds => {
    league = open_league(measures: [occupancy, guest_rating, typed_complaints])
    league.enter_counts(league.ann, 7, 10)
    league.close()
    league.open(march)
    outsiders = [copy league.bo.client, anonymous()]
    _ = worlds.secretly_either(
      owner: league.ann.client,
      outsiders: outsiders,
      () => count_and_approve(league, 2401, 3000),
      () => count_and_approve(league, 19, 40),
    )
    league.bo.send_counts(1601, 2000)
    for outsider in outsiders { pry(league, outsider) }
  })
}

fn count_and_approve(league: League, top: Int, bottom: Int) -> scenarios.Reply {
  league.ann.send_counts(top, bottom)
  league.director.post_call(league.approving(league.ann))
}

test "a rival can't tell that a hotel's figures have been approved" with scenarios {
  set_time_limit(5m)
  expect_decision_is_secret(seen => Server.review.approve(seen))
}

test "a rival can't tell that a hotel's figures have been sent back, or why" with scenarios {
  set_time_limit(5m)
  expect_decision_is_secret(seen => Server.review.send_back(seen, "Too good"))
}

fn expect_decision_is_secret(deciding: concurrent fn(Seen<review.Submission>) -> ExportCall<()>) {
  two_worlds.run(play, worlds => {
    league = league_in_march()
    league.ann.send([80, 8, 2])
    call = deciding(league.submission(league.ann))
    outsiders = [copy league.bo.client, anonymous()]
    _ = worlds.secretly(
      owner: league.ann.client,
      outsiders: outsiders,
      () => league.director.post_call(call),
    )
    for outsider in outsiders { pry(league, outsider) }
  })
}

test "closing a month tells a rival nothing of its notes, or of figures that were sent back"
    with scenarios {
  set_time_limit(5m)
  two_worlds.run(play, worlds => {
    league = open_league()
    outsiders = [copy league.bo.client, anonymous()]
    _ = worlds.secretly_either(
      owner: league.ann.client,
      outsiders: outsiders,
      () => send_and_decide(league, "The lift broke", 90),
      () => send_and_decide(league, "Flood", 40),
    )
    _ = league.ann.report()
    league.close()
    league.open(march)
    for outsider in outsiders { pry(league, outsider) }
  })
}

// Abbey's 80 is approved and Castle's figure is sent back, with these words in every note.
fn send_and_decide(league: League, words: Str, castles_figure: Figure) -> scenarios.Reply {
  _ = league.ann.client.send(league.ann.sending([80], note: words))
  _ = league.cy.client.send(league.cy.sending([castles_figure], note: words))
  league.director.send(league.approving(league.ann))
  league.director.post_call(Server.review.send_back(league.submission(league.cy), words))
}

test "only a director can tell what a member's email address is" with scenarios {
  set_time_limit(5m)
  two_worlds.run(play, worlds => {
    league = league_in_march()
    di = Invitation { name: "Di", email: "di@example.com", job: Job {} }
    outsiders = [copy league.bo.client, anonymous()]
    _ = worlds.secretly_either(
      owner: league.director,
      outsiders: outsiders,
      () => league.director.post_call(Server.people.invite(di)),
      () => league.director.post_call(Server.people.invite(Invitation {
        ..di,
        email: "dy@example.com",
      })),
    )
    for outsider in outsiders { pry(league, outsider) }
  })
}

// Makes the calls whose arguments two_worlds can't make up.
fn pry(league: League, outsider: TestClient) {
  for person in league.director.send(Server.people.list()) {
    _ = outsider.post_call(Server.people.invite_again(person.id))
  }

  _ = outsider.post_call(Server.account.rename(Edit.of("bo", "Bo")))
  _ = outsider.post_call(Server.months.open(march, due))
  _ = outsider.post_call(Server.months.set_due(march, Edit.of(due, due)))
  blank = league.cy.report().sheet
  _ = outsider.post_call(Server.reports.send(league.ann.hotel_id, march, Edit.of(blank, blank)))
  _ = outsider.post_call(league.bo.sending([70, 7, 3]))
  _ = outsider.post_call(league.approving(league.bo))
  _ = outsider.post_call(Server.review.send_back(league.submission(league.bo), "No"))
  _ = outsider.post_call(league.closing())
  _ = outsider.post_call(Server.closing.cancel(Seen.of(league.desk())))
}

// This is called for each of two managers, on one server.
fn set_up_users(name: Str) -> Customer {
  director = as_director()
  (manager, signed_out) =
    (new_manager(director, name, name), new_manager(director, "old-{name}", "Old {name}").client)
  chosen = director.send(Server.measures.list())
  director.send(Server.measures.move(chosen[0].id, chosen[1].id))
  _ = director.send(Server.measures.update(chosen[3].id, Edit.of(lost_keys, lost_keys)))
  expect signed_out.post("/_calls/sign_out", "").status() == 204
  (leaver, leaver_id) = invited("left-{name}", job: Job { role: :director })
  _ = manager.client.send(Server.seasons.of_year(2027))
  _ = manager.client.send(Server.tables.of_month(february))
  _ = manager.client.send(
    Server.scorecards.of_hotel(director.send(Server.hotels.list())[0].id, february)
  )
  _ = manager.client.send(manager.sending([80], note: "From {name}"))
  Customer {
    people: [manager.client],
    staff: [copy director],
    staff_only: ["people", "hotels", "measures", "months", "review", "closing"].map(
      file => "/_calls/{file}/*"
    ),
    refused: [(signed_out, "/_calls/account/me")],
    leavers: [(leaver, director.new_call(Server.people.set_disabled(leaver_id, true)))],
  }
}

const lost_keys = Definition { ..complaints, name: "Lost keys" }

fn play_in_march(scene: fn()) {
  play(() => {
    _ = league_in_march().director.send(Server.measures.add(lost_keys))
    scene()
  })
}

// These tests try each id and word of a scene in each route, so its history is kept short.
fn league_in_march() -> League {
  league = open_league()
  league.enter(league.ann, [80])
  league.close()
  league.open(march)
  league
}
