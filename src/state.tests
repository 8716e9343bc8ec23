// These tests break each rule in `State.rules` on purpose. The mutations never do, so nothing else
// would notice if a rule were weakened or removed.
import calls
import server/backend
import ../share/suggestions { occupancy, typed_complaints, typed_occupancy }
import ./access
import ./reports
import ./scenes { due, february, march }

// February is open. Ann manages Abbey and has sent its figures, and Bo manages Bridge.
fn sample_state() -> State {
  var sample = State { measures: [Measure { id: "full", definition: typed_occupancy }] }
  for id in ["abbey", "bridge"] { sample.hotels.insert(id, Hotel { name: id, town: "Leeds" }) }
  sample.open = OpenMonth { month: february, due }
  sample.postings.insert("ann", "abbey")
  sample.postings.insert("bo", "bridge")
  put_report(edit sample, 80, "ann")
  sample
}

fn put_report(edit db: State, figure: measure.Figure, sent_by: Str, status: Status = :waiting) {
  var report = Report { figures: Map(), note: "", sent_by, sent_at: Moment.epoch(), status }
  report.figures["full"] = figure
  if unsealed(db.reports.get("abbey")) is some(earlier) {
    report.senders = earlier.senders
    if earlier.sent_by != sent_by { report.senders.add(earlier.sent_by) }
  }

  db.reports.put("abbey", Private("abbey", report))
}

fn edit_report(edit db: State, make_edit: fn(edit Report)) {
  var report = unsealed(db.reports.get("abbey")) else panic("Abbey has sent nothing")
  make_edit(edit report)
  db.reports.put("abbey", Private("abbey", report))
}

// Returns whether the rules let this person make the edit. Dee is the only director.
fn is_allowed(user_id: Str, make_edit: fn(edit State)) -> Bool {
  is_allowed_from(sample_state(), user_id, make_edit)
}

fn is_allowed_from(before: State, user_id: Str, make_edit: fn(edit State)) -> Bool {
  role = if user_id == "dee" { Role.director } else { Role.manager }
  var after = copy before, tx = saved_state.fake_tx(user_id, Moment.epoch(), role.rank)
  make_edit(edit after)
  saved_state.run_rules(before, after, edit tx)
  tx.broken_rule is none
}

fn is_only_for_directors(make_edit: fn(edit State)) -> Bool {
  is_allowed("dee", make_edit) and not is_allowed("ann", make_edit)
}

test "only a director sets up the league" {
  expect is_only_for_directors(db => db.names.put("bo", "Bo"))
  expect is_only_for_directors(db => db.measures.clear())
  eve = Withdrawn { name: "Eve", email: "eve@example.com", job_title: "Regional director" }
  expect is_only_for_directors(db => db.withdrawn.put(eve.email, eve))
  expect is_only_for_directors(db => db.postings.put("ann", "bridge"))
  expect is_only_for_directors(db => db.hotels.put("abbey", Hotel { name: "Ritz", town: "York" }))
}

test "once someone has a name, only they change it" {
  var before = sample_state()
  before.names.put("ann", "Ann")
  expect is_allowed_from(before, "ann", db => db.names.put("ann", "Annie"))
  expect not is_allowed_from(before, "dee", db => db.names.put("ann", "Other"))
  expect is_allowed_from(before, "dee", db => db.names.remove("ann"))
}

// A test's Tx has no accounts, so to this rule even Dee has left.
test "an invitation lasts only while its sender is an enabled director" {
  expect not is_allowed("dee", db => db.inviters.put("eve", "dee"))
  dan = members.Member { id: "dan", name: "dan@example.com", role: Role.director.rank }
  expect is_enabled_director(dan)
  expect not is_enabled_director(members.Member { ..dan, disabled: true })
  expect not is_enabled_director(members.Member { ..dan, role: Role.manager.rank })
}

test "only a director opens or closes a month" {
  expect is_only_for_directors(db => {
    db.open = OpenMonth { month: february, due: february.last_day() }
  })
}

test "only a hotel's own manager enters its figures" {
  expect is_allowed("ann", db => put_report(edit db, 90, "ann"))
  expect not is_allowed("ann", db => put_report(edit db, 90, "bo"))
  other = each("bo", "dee")
  expect not is_allowed(other, db => put_report(edit db, 90, other))
  expect not is_allowed(other, db => put_report(edit db, 90, "ann"))
}

test "figures are approved as they were sent, by a director who didn't send them" {
  expect is_only_for_directors(db => put_report(edit db, 80, "ann", status: :approved))

  var before = sample_state()
  put_report(edit before, 80, "ann", status: :approved)
  expect not is_allowed_from(before, "ann", db => put_report(edit db, 90, "ann", status: :approved))
  put_report(edit before, 80, "dee")
  expect not is_allowed_from(before, "dee", db => put_report(edit db, 80, "dee", status: :approved))
}

test "a report remembers everyone who has sent it, and none of them approves it" {
  var before = sample_state()
  edit_report(edit before, it => it.senders.add("dee"))
  expect not is_allowed_from(before, "dee", db => edit_report(edit db, it => {
    it.status = :approved
  }))

  expect is_allowed_from(before, "dee", db => edit_report(edit db, it => {
    it.status = :sent_back
  }))

  expect not is_allowed_from(
    before,
    each("ann", "dee"),
    db => edit_report(edit db, it => it.senders.clear()),
  )

  var shared = sample_state()
  shared.postings.put("bo", "abbey")
  expect is_allowed_from(shared, "bo", db => put_report(edit db, 81, "bo"))
  expect not is_allowed_from(shared, "bo", db => edit_report(edit db, it => { it.sent_by = "bo" }))
}

test "only a hotel's own manager joins the senders of its approved figures, and changes no more" {
  var before = sample_state()
  before.postings.put("al", "abbey")
  put_report(edit before, 80, "ann", status: :approved)
  sender = each("al", "bo", "dee")
  expect is_allowed_from(before, sender, db => edit_report(edit db, it => it.senders.add(sender)))
    == (sender == "al")
  expect not is_allowed_from(before, sender, db => edit_report(edit db, it => {
    it.senders.add(sender)
    it.figures["full"] = 81
  }))
}

// The sample's report has no `senders`, like one that was saved before they were kept.
test "an older report's last sender is barred, even once a colleague has sent it again" {
  var db = sample_state(), tx = saved_state.fake_tx("bo", Moment.epoch())
  db.postings.put("bo", "abbey")
  if each(false, true) {
    bo = backend.fake_user("bo")
    shown = reports.mine(bo, db)?.sheet else panic("February is open")
    _ = reports.send(bo, edit db, edit tx, "abbey", february, calls.Edit.of(shown, shown))
  }

  report = unsealed(db.reports.get("abbey")) else panic("Abbey has sent nothing")
  as_ann = saved_state.fake_tx("ann", Moment.epoch(), Role.director.rank)
  expect access.check_may_approve(as_ann, report) fails _
}

test "a note is approved as it was sent, and only its hotel's manager changes it" {
  expect is_allowed("ann", db => edit_report(edit db, it => { it.note = "New" }))
  expect not is_allowed(each("bo", "dee"), db => edit_report(edit db, it => { it.note = "New" }))
  expect not is_allowed("dee", db => edit_report(edit db, it => {
    (it.note, it.status) = ("New", :approved)
  }))

  var approved = sample_state()
  put_report(edit approved, 80, "ann", status: :approved)
  expect not is_allowed_from(approved, each("ann", "dee"), db => {
    edit_report(edit db, it => { it.note = "New" })
  })
}

test "a figure stays approved only while its measure means the same" {
  var approved = sample_state()
  put_report(edit approved, 80, "ann", status: :approved)
  redefined = each(
    Definition { ..typed_occupancy, name: "Empty rooms" },
    Definition { ..typed_occupancy, unit: "rooms" },
    Definition { ..typed_occupancy, better: :lower },
  )
  expect not is_allowed_from(approved, "dee", db => { db.measures[0].definition = redefined })
  expect is_allowed_from(approved, "dee", db => {
    db.measures[0].definition = redefined
    put_report(edit db, 80, "ann")
  })

  wider = Definition { ..typed_occupancy, precision: :hundredths, lowest: -1, highest: 200 }
  expect is_allowed_from(approved, "dee", db => { db.measures[0].definition = wider })
}

test "only a director sends figures back, and a rival can't undo an approval" {
  expect is_only_for_directors(db => put_report(edit db, 80, "ann", status: :sent_back))
  expect is_only_for_directors(db => edit_report(edit db, it => { it.reply = "Too good" }))

  var approved = sample_state()
  put_report(edit approved, 80, "ann", status: :approved)
  expect not is_allowed_from(approved, "bo", db => put_report(edit db, 80, "ann"))
}

test "a report lasts just as long as its month is open" {
  expect not is_allowed(each("bo", "dee"), db => db.reports.remove("abbey"))
  expect not is_allowed("dee", db => { db.open = none })
  expect not is_allowed("dee", db => { db.open = OpenMonth { month: march, due } })
  expect is_only_for_directors(end_month)

  var between_months = sample_state()
  end_month(edit between_months)
  expect not is_allowed_from(between_months, "ann", db => put_report(edit db, 90, "ann"))
}

fn end_month(edit db: State) {
  db.open = none
  db.reports.remove("abbey")
}

fn publish(edit db: State, month: YearMonth, abbeys_figure: measure.Figure?) {
  var entrants =
    ["abbey", "bridge"].map(id => standings.Entrant { id, name: id, town: "Leeds", figures: Map() })
  if abbeys_figure is some(figure) { entrants[0].figures["full"] = figure }
  contest = Contest { measures: db.measures, entrants }
  db.closed.put(month.first_day(), ClosedMonth { contest, closed_at: Moment.epoch() })
}

fn close(edit db: State, month: YearMonth, abbeys_figure: measure.Figure?) {
  publish(edit db, month, abbeys_figure)
  end_month(edit db)
}

// Abbey's figures have been sent back, so nothing is in review.
fn ready_to_close() -> State {
  var sample = sample_state()
  put_report(edit sample, 80, "ann", status: :sent_back)
  sample
}

test "a month isn't closed while a competing hotel's figures are in review" {
  expect not is_allowed("dee", db => close(edit db, february, none))
}

test "a closed month never changes" {
  var before = ready_to_close()
  publish(edit before, february, 50)
  expect not is_allowed_from(before, "dee", db => close(edit db, february, none))
  expect not is_allowed_from(before, "dee", db => db.closed.remove(february.first_day()))
}

test "a month is published only when a director closes it" {
  before = ready_to_close()
  expect is_allowed_from(before, "dee", db => close(edit db, february, none))
  expect not is_allowed_from(before, "ann", db => close(edit db, february, none))
  expect not is_allowed_from(before, "dee", db => publish(edit db, february, none))
  expect not is_allowed_from(before, "dee", db => close(edit db, march, none))
}

test "a month closes with exactly the figures that were approved" {
  expect not is_allowed("dee", db => close(edit db, february, 80))

  var before = sample_state()
  put_report(edit before, 80, "ann", status: :approved)
  expect is_allowed_from(before, "dee", db => close(edit db, february, 80))
  expect not is_allowed_from(before, "dee", db => close(edit db, february, 81))
  expect not is_allowed_from(before, "dee", db => close(edit db, february, none))

  put_report(edit before, 80, "ann", status: :sent_back)
  expect not is_allowed_from(before, "dee", db => close(edit db, february, 80))
}

// Returns whether Dee may close February with Abbey's 80, after this edit of what it publishes.
fn may_close_with(before: State, make_edit: fn(edit Contest)) -> Bool {
  is_allowed_from(before, "dee", db => {
    close(edit db, february, 80)
    _ = db.closed.update(february.first_day(), month => make_edit(edit month.contest))
  })
}

test "closing publishes each competing hotel once, and nothing else" {
  var before = sample_state()
  put_report(edit before, 80, "ann", status: :approved)
  expect may_close_with(before, _ => {})
  expect not may_close_with(before, it => it.entrants.truncate(1))
  expect not may_close_with(before, it => it.entrants.push(copy it.entrants[0]))
  expect not may_close_with(before, it => { it.entrants[0].name = "The lift broke" })
  expect not may_close_with(before, it => { it.entrants[0].town = "The lift broke" })
  expect not may_close_with(before, it => { it.entrants[0].figures["removed"] = 80 })
  expect not may_close_with(before, it => { it.entrants[1].figures["full"] = 80 })
  expect not may_close_with(before, it => { it.measures[0].definition = typed_complaints })

  castle = standings.Entrant { id: "castle", name: "castle", town: "Leeds", figures: Map() }
  before.hotels.put("castle", Hotel { name: "castle", town: "Leeds" })
  before.hotels.put("bridge", Hotel { name: "bridge", town: "Leeds", is_retired: true })
  expect not may_close_with(before, it => it.entrants.push(castle))
  expect may_close_with(before, it => { it.entrants[1] = castle })
}

test "a month closes with at least two hotels" {
  var before = sample_state()
  put_report(edit before, 80, "ann", status: :approved)
  before.hotels.put("bridge", Hotel { name: "bridge", town: "Leeds", is_retired: true })
  expect not may_close_with(before, it => it.entrants.truncate(1))
}

test "a report is filed under its own hotel" {
  report = unsealed(sample_state().reports.get("abbey")) else panic("Abbey has sent nothing")
  expect not is_allowed("dee", db => db.reports.put("abbey", Private("bridge", report)))
}

test "a closed month's figures fit their measures" {
  var before = sample_state()
  put_report(edit before, 101, "ann", status: :approved)
  expect not is_allowed_from(before, "dee", db => close(edit db, february, 101))
}

test "a closed month lists no measure twice" {
  var before = ready_to_close()
  before.measures.push(Measure { id: "full", definition: typed_complaints })
  expect not is_allowed_from(before, "dee", db => close(edit db, february, none))
}

// Occupancy is worked out, and Abbey's 80 is 2,400 of 3,000.
fn counted_state(status: Status = :waiting) -> State {
  var sample = sample_state()
  sample.measures[0].definition = occupancy
  edit_report(edit sample, it => {
    it.counts["full"] = Counts { top: 2400, bottom: 3000 }
    it.status = status
  })

  sample
}

fn recount(edit db: State, top: counts.Top) {
  edit_report(edit db, it => { it.counts["full"] = Counts { top, bottom: 3000 } })
}

test "a worked-out figure is just what its counts give" {
  before = counted_state()
  expect is_allowed_from(before, "ann", db => recount(edit db, 2401))
  expect not is_allowed_from(before, "ann", db => recount(edit db, 2402))
  expect not is_allowed_from(before, "ann", db => edit_report(edit db, it => it.counts.clear()))
  expect not is_allowed_from(before, "ann", db => edit_report(edit db, it => it.figures.clear()))
  expect not is_allowed("ann", db => recount(edit db, 2400))
}

test "no edit to a measure parts a figure from its counts" {
  var before = counted_state()
  recount(edit before, 2401)
  var scaled = copy occupancy
  scaled.ratio = scaled.ratio.map(it => measure.Ratio { ..it, multiplier: :one })
  edited = each(
    typed_occupancy,
    scaled,
    Definition { ..occupancy, precision: :hundredths },
    Definition { ..occupancy, highest: 80 },
  )
  expect not is_allowed_from(before, "dee", db => { db.measures[0].definition = edited })
  expect not is_allowed("dee", db => { db.measures[0].definition = occupancy })
  expect is_allowed_from(before, "dee", db => { db.measures[0].definition.highest = 80.1 })
}

test "counts stay approved only while they and their names stay the same" {
  approved = counted_state(status: :approved)
  expect not is_allowed_from(approved, each("ann", "dee"), db => recount(edit db, 2401))
  expect not is_allowed_from(approved, "dee", db => {
    db.measures[0].definition.ratio = measure.Ratio {
      top: "rooms",
      bottom: "room nights available",
    }
  })
}

test "a month closes with exactly the counts that were approved" {
  approved = counted_state(status: :approved)
  top = each(2400, 2401)
  expect may_close_with(approved, it => {
    it.entrants[0].counts["full"] = Counts { top, bottom: 3000 }
  }) == (top == 2400)

  expect not may_close_with(approved, _ => {})
  expect not may_close_with(approved, it => {
    for id in ["full", "removed"] {
      it.entrants[0].counts[id] = Counts { top: 2400, bottom: 3000 }
    }
  })
}

test "a closed month's figures are what their counts give" {
  var before = counted_state(status: :approved)
  recount(edit before, 5)
  expect not may_close_with(before, it => {
    it.entrants[0].counts["full"] = Counts { top: 5, bottom: 3000 }
  })
}
