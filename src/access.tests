import server/access_test { Customer }
import server/scenarios { anonymous }
import server/two_worlds
import ../share/measure { Definition }
import ./account { as_director }
import ./hotels { add_hotel }
import ./main { play }
import ./people { Invitation, Job, invited }
import ./measures

// This fails if a manager can see or change what's a rival's, or use what's only for directors. It
// finds each export by itself.
test "each route keeps users apart" with scenarios {
  set_time_limit(5m)
  access_test.run(play, set_up_users, [:shared("/_calls/reset/*")])
}

// The test above lets a `:shared` route send anything. This one plays a scene twice, changing only
// a secret, and fails if any route then sends an outsider something different.
test "only a director can tell what a member's email address is" with scenarios {
  set_time_limit(5m)
  two_worlds.run(play, worlds => {
    (director, (bo, _)) = (as_director(), invited("bo"))
    ann = Invitation { name: "Ann", email: "ann@example.com", job: Job {} }
    _ = worlds.secretly_either(
      owner: director,
      outsiders: [bo, anonymous()],
      () => director.post_call(Server.people.invite(ann)),
      () => director.post_call(Server.people.invite(Invitation {
        ..ann,
        email: "amy@example.com",
      })),
    )
    for person in director.send(Server.people.list()) {
      for outsider in [copy bo, anonymous()] {
        _ = outsider.post_call(Server.people.invite_again(person.id))
      }
    }
  })
}

// This is called for each of two managers, on one server.
fn set_up_users(name: Str) -> Customer {
  director = as_director()
  job = Job { hotel_id: add_hotel(director, name) }
  ((manager, _), (signed_out, _)) = (invited(name, job: job), invited("old-{name}"))
  expect signed_out.post("/_calls/sign_out", "").status() == 204
  (leaver, leaver_id) = invited("left-{name}", job: Job { role: :director })
  ids = ["first", "second"].map(it => director.send(Server.measures.add(Definition {
    name: "{it} {name}",
  })))

  director.send(Server.measures.move(ids[1], ids[0]))
  Customer {
    people: [manager],
    staff: [copy director],
    staff_only: [
      "/_calls/people/*", "/_calls/hotels/*", "/_calls/months/*", "/_calls/review/*",
      "/_calls/measures/*",
    ],
    refused: [(signed_out, "/_calls/account/me")],
    leavers: [(leaver, director.new_call(Server.people.set_disabled(leaver_id, true)))],
  }
}
