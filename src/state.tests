// These tests break each rule in `State.rules` on purpose. The mutations never do, so nothing else
// would notice if a rule were weakened or removed.
import ./scenes { due, february }

fn sample_state() -> State {
  var sample = State { measures: [Measure { id: "full", definition: measure.occupancy }] }
  for id in ["abbey", "bridge"] { sample.hotels.insert(id, Hotel { name: id, town: "Leeds" }) }
  sample.open = OpenMonth { month: february, due }
  sample
}

// Returns whether the rules let this person make the edit. Dee is the only director.
fn is_allowed(user_id: Str, make_edit: fn(edit State)) -> Bool {
  before = sample_state()
  role = if user_id == "dee" { Role.director } else { Role.manager }
  var after = copy before, tx = saved_state.fake_tx(user_id, Moment.epoch(), role.rank)
  make_edit(edit after)
  saved_state.run_rules(before, after, edit tx)
  tx.broken_rule is none
}

fn is_only_for_directors(make_edit: fn(edit State)) -> Bool {
  is_allowed("dee", make_edit) and not is_allowed("ann", make_edit)
}

test "only a director sets up the league" {
  expect is_only_for_directors(db => db.names.put("bo", "Bo"))
  expect is_only_for_directors(db => db.measures.clear())
  expect is_only_for_directors(db => db.postings.put("ann", "bridge"))
  expect is_only_for_directors(db => db.hotels.put("abbey", Hotel { name: "Ritz", town: "York" }))
}

test "only a director opens or closes a month" {
  expect is_only_for_directors(db => {
    db.open = OpenMonth { month: february, due: february.last_day() }
  })
}
