import calls { Edit }
import test_tabs { css }
import server/scenarios { becomes_true, wait }
import ../share/measure { Definition }
import ../share/suggestions { occupancy, typed_occupancy }
import ./hotels { Details }
import ./main { play }
import ./measures
import ./people { Job, invited }
import ./scenes { League, Manager, empty_rooms, march, open_league }

test "a director reads figures, sends them back, and approves the correction"
    with scenarios, test_tabs {
  play(() => {
    league = open_league()
    _ = league.ann.client.send(league.ann.sending([8.1, none, 2], note: "The lift broke"))
    league.cy.send([70, 9, 0])
    (desk, ann) = (league.director.open_tab("/"), league.ann.client.open_tab("/figures"))
    expect desk.texts(css(".figure")) == ["8.1%", "—", "2.0", "—", "—", "—", "70.0%", "9.0", "0.0"]
    expect desk.is_visible("ann: “The lift broke”")

    desk.click("Send back Abbey")
    desk.type("What needs fixing?", "Is that 81?")
    desk.click("Send them back")
    expect desk.texts(css("td .badge")) == ["Sent back", "Not sent", "In review"]
    expect desk.texts(css(".stats dd")) == ["0 of 3", "1", "1", "1"]
    expect becomes_true(15s, () => ann.is_visible("Your director sent these back: “Is that 81?”"))
    ann.type("Occupancy", "81")
    ann.click("Send for approval")

    expect becomes_true(15s, () => desk.is_visible("81.0%"))
    expect desk.texts(css(".stats dd")) == ["0 of 3", "2", "0", "1"]
    desk.reload()
    desk.click("Approve Abbey")
    expect desk.texts(css(".stats dd")) == ["1 of 3", "1", "0", "1"]
    expect becomes_true(15s, () => ann.is_visible("Approved"))
  })
}

test "figures that were sent back can be sent again as they are, which clears the reason"
    with scenarios, test_tabs {
  play(() => {
    league = open_league(measures: [typed_occupancy])
    league.ann.send([80])
    league.director.send(Server.review.send_back(league.submission(league.ann), "Check this"))
    tabs = [league.ann.client.open_tab("/figures"), league.director.open_tab("/review")]
    expect tabs.all(it => it.screen().contains("Check this"))

    tabs[0].click("Send for approval")
    wait(2s)
    expect tabs.all(it => it.is_visible("In review") and not it.screen().contains("Check this"))
  })
}

test "figures that change while an approval is on its way aren't approved"
    with scenarios, test_tabs {
  play(() => {
    league = open_league()
    league.ann.send([80, 8, 2])
    desk = league.director.open_tab("/review")
    desk.set_network(:late_request(2s))
    desk.click("Approve Abbey")
    league.ann.send([99, 8, 2])
    wait(10s)
    expect desk.has_text(css("body"), "changed since") and league.ann.report().status == :waiting
  })
}

test "figures aren't decided on from a screen that was drawn before the league changed"
    with scenarios {
  play(() => {
    league = open_league()
    league.ann.send([80, 8, 2])
    (director, hotel_id) = (league.director, league.ann.hotel_id)
    seen = league.submission(league.ann)
    match each(0..5) {
      0 => {
        changed = each(
          empty_rooms,
          Definition { ..typed_occupancy, name: "Empty rooms" },
          Definition { ..typed_occupancy, better: :lower },
          Definition { ..typed_occupancy, unit: "rooms" },
        )
        league.redefine(changed)
      }
      1 => _ = director.send(Server.measures.add(empty_rooms))
      2 => league.remove_measure(0)
      3 => {
        abbey = Details { name: "Abbey", town: "Leeds" }
        renaming = Edit.of(abbey, Details { ..abbey, name: "Priory" })
        _ = director.send(Server.hotels.update(hotel_id, renaming))
      }
      else => director.send(Server.hotels.set_retired(hotel_id, true))
    }

    for late_call in [Server.review.approve(seen), Server.review.send_back(seen, "No")] {
      expect director.send(late_call) fails e and e.code == "changed_elsewhere"
    }

    director.send(Server.hotels.set_retired(hotel_id, false))
    expect league.ann.report().status == :waiting
    director.send(league.approving(league.ann))
    expect league.ann.report().status == :approved
  })
}

test "if a measure changes while an approval is on its way, the director looks again"
    with scenarios, test_tabs {
  play(() => {
    league = open_league()
    league.ann.send([80, 8, 2])
    desk = league.director.open_tab("/review")
    desk.set_network(:late_request(2s))
    desk.click("Approve Abbey")
    league.redefine(empty_rooms)
    desk.set_network(:ok)
    wait(10s)
    expect desk.has_text(css("body"), "changed since") and league.ann.report().status == :waiting

    expect desk.has_text(css("thead"), "Empty rooms")
    desk.click("Approve Abbey")
    expect league.ann.report().status == :approved
  })
}

test "an 80 that was approved as Occupancy isn't published as Empty rooms" with scenarios {
  play(() => {
    league = open_league()
    league.enter(league.ann, [80, 8, 2])
    director = league.director
    league.redefine(empty_rooms)
    expect league.close() fails e and e.message.starts_with("Abbey's figures are waiting")

    director.send(league.approving(league.ann))
    expect league.close() succeeds
  })
}

test "a new meaning ends just the approvals that have a figure for it, and a new range ends none"
    with scenarios {
  play(() => {
    league = open_league()
    league.enter(league.ann, [80, 8, 2])
    league.enter(league.bo, [none, 7, 1])
    league.cy.send([90, 9, 0])
    director = league.director
    director.send(Server.review.send_back(league.submission(league.cy), "Too good"))
    wider = Definition { ..typed_occupancy, precision: :hundredths, highest: 110 }
    league.redefine(wider)
    expect league.desk().hotels.map(it => it.submission?.status)
      == [:approved, :approved, :sent_back]

    director.send(Server.hotels.set_retired(league.ann.hotel_id, true))
    league.redefine(empty_rooms)
    director.send(Server.hotels.set_retired(league.ann.hotel_id, false))
    expect league.desk().hotels.map(it => it.submission?.status)
      == [:waiting, :approved, :sent_back]
  })
}

test "changing a figure takes away its approval, but sending the same ones doesn't" with scenarios {
  play(() => {
    league = open_league()
    league.enter(league.ann, [80, 8, 2])
    league.ann.send([80, 8, 2])
    expect league.ann.report().status == :approved
    league.ann.send([80.1, 8, 2])
    expect league.ann.report().status == :waiting
  })
}

test "a director sees the counts beside each figure" with scenarios, test_tabs {
  play(() => {
    league = open_league(measures: [occupancy])
    league.ann.send_counts(2401, 3000)
    league.bo.send_counts(1601, 2000)
    league.cy.send_counts(2399, 3000)
    expect league.director.open_tab("/review").texts(css(".figure, .counts"))
      == ["80.0%", "2,401 of 3,000", "80.1%", "1,601 of 2,000", "80.0%", "2,399 of 3,000"]
  })
}

test "a changed count needs approving again, even if the figure is the same" with scenarios {
  play(() => {
    league = open_league(measures: [occupancy])
    league.enter_counts(league.ann, 2400, 3000)
    league.ann.send_counts(2400, 3000)
    expect league.ann.report().status == :approved

    shown = league.submission(league.ann).value
    (top, bottom) = each((2401, 3000), (2400, 3001), (4800, 6000))
    league.ann.send_counts(top, bottom)
    now = league.submission(league.ann).value
    expect now.status == :waiting and now.figures == shown.figures

    // Only the counts are out of date here.
    seen = Seen.of(Submission { ..now, counts: shown.counts })
    for late_call in [Server.review.approve(seen), Server.review.send_back(seen, "No")] {
      expect league.director.send(late_call) fails e and e.code == "changed_elsewhere"
    }
  })
}

test "changing only the note takes away an approval, and stops one that's on its way"
    with scenarios {
  play(() => {
    league = open_league()
    league.enter(league.ann, [80, 8, 2])
    _ = league.ann.client.send(league.ann.sending([80, 8, 2], note: "The lift broke"))
    expect league.ann.report().status == :waiting

    approval = league.approving(league.ann)
    _ = league.ann.client.send(league.ann.sending([80, 8, 2], note: "These are guesses"))
    expect league.director.send(approval) fails e and e.code == "changed_elsewhere"
  })
}

test "nobody approves their own figures, even after a promotion" with scenarios {
  play(() => {
    league = open_league()
    league.ann.send([80, 8, 2])
    approval = league.approving(league.ann)
    expect league.ann.client.send(approval) fails e and e.kind is :forbidden
    promote(league, league.ann)
    expect league.ann.client.send(approval) fails e
      and e.message.starts_with("You sent these figures")
  })
}

fn second_manager(first: Manager, name: Str) -> Manager {
  (client, id) = invited(name, job: Job { hotel_id: first.hotel_id })
  Manager { client, id, hotel_id: first.hotel_id }
}

fn promote(league: League, manager: Manager) {
  promotion = Edit.of(Job { hotel_id: manager.hotel_id }, Job { role: :director })
  _ = league.director.send(Server.people.set_job(manager.id, promotion))
}

test "whoever sent any version of a report can't approve it, until the next month" with scenarios {
  play(() => {
    league = open_league()
    (ann, bob) = (league.ann, second_manager(league.ann, "bob"))
    ann.send([80])
    if each(false, true) {
      bob.send([80])
    } else {
      league.director.send(Server.review.send_back(league.submission(ann), "Too low"))
      bob.send([81])
    }

    league.cy.send([70])
    promote(league, ann)
    expect ann.client.send(league.approving(ann)) fails e
      and e.message.ends_with("another director has to approve them.")
    expect bob.report().status == :waiting
    ann.client.send(league.approving(league.cy))
    league.director.send(league.approving(ann))
    league.close()

    league.open(march)
    bob.send([82])
    ann.client.send(league.approving(ann))
    expect bob.report().status == :approved
  })
}

test "sending approved figures again bars that sender too, who can still send them back"
    with scenarios {
  play(() => {
    league = open_league()
    bob = second_manager(league.ann, "bob")
    league.enter(league.ann, [80])
    bob.send([80])
    expect bob.report().status == :approved
    promote(league, bob)
    bob.client.send(Server.review.send_back(league.submission(bob), "Let me look"))
    expect bob.client.send(league.approving(bob)) fails e and e.kind is :forbidden
  })
}

// ## The order of the rows

fn hotel_names(desk: test_tabs.BrowserTab) -> List<Text> { desk.texts(css("td strong")) }

test "sorted by Status, the rows stay put through a sending and an approval"
    with scenarios, test_tabs {
  play(() => {
    league = open_league()
    league.bo.send([70, 7, 3])
    desk = league.director.open_tab("/review")
    desk.click(css("th button", text: "Status"))
    expect hotel_names(desk) == ["Bridge", "Abbey", "Castle"]

    league.ann.send([80, 8, 2])
    wait(2s)
    expect desk.texts(css("td .badge")) == ["In review", "In review", "Not sent"]
    expect hotel_names(desk) == ["Bridge", "Abbey", "Castle"]

    desk.click("Approve Bridge")
    expect desk.texts(css("td .badge")) == ["Approved", "In review", "Not sent"]
    expect hotel_names(desk) == ["Bridge", "Abbey", "Castle"]

    if each(false, true) { desk.reload() } else { desk.click(css("th button", text: "Hotel")) }
    desk.click(css("th button", text: "Status"))
    expect hotel_names(desk) == ["Abbey", "Castle", "Bridge"]
  })
}

type Slot = Int where 0 <= it <= 2
type Happening = sends(Slot) | is_approved(Slot) | is_sent_back(Slot) | is_sorted

// Returns each row's status by its hotel's name, from the top down.
fn statuses(desk: test_tabs.BrowserTab) -> Map<Text, Text> {
  var shown = Map<Text, Text>()
  for row in desk.texts(css("td strong, td .badge")).chunks(2) { shown[row[0]] = row[1] }
  shown
}

test "only sorting moves a row, and it goes by the statuses of that moment" (
  happenings: [Happening; 10],
) with scenarios, test_tabs {
  set_time_limit(5m)
  play(() => {
    league = open_league()
    (desk, managers) = (league.director.open_tab("/review"), league.managers)
    desk.click(css("th button", text: "Status"))
    var order = hotel_names(desk), is_descending = false
    var expected: Map<Text, Text> = Map.of(order, it => (it, "Not sent"))
    for i, happening in happenings {
      match happening {
        :sends(at) => {
          managers[at].send([measure.Amount.units(100 * i)])
          expected[expected.keys()[at]] = "In review"
        }
        :is_approved(at) | :is_sent_back(at) => if managers[at].report().status is not none {
          is_approved = happening is :is_approved(_)
          seen = league.submission(managers[at])
          league.director.send(
            if is_approved {
              Server.review.approve(seen)
            } else {
              Server.review.send_back(seen, "No")
            }
          )
          expected[expected.keys()[at]] = if is_approved { "Approved" } else { "Sent back" }
        }
        :is_sorted => {
          // Descending is followed by the order of the names, and then by ascending.
          for _ in 0..(if is_descending { 2 } else { 1 }) {
            desk.click(css("th button", text: "Status"))
          }

          is_descending = not is_descending
          ranks = statuses(desk)
            .values()
            .filter_map(it => ["In review", "Sent back", "Not sent", "Approved"].find(it))
          expect ranks == if is_descending { ranks.sorted().reversed() } else { ranks.sorted() }
          order = hotel_names(desk)
        }
      }

      wait(2s)
      shown = statuses(desk)
      expect shown.keys() == order and shown == expected
    }
  })
}
