// A form whose measures have changed since its manager began typing. site/src/figures_form.stet has
// the rule.
import calls { Edit }
import test_tabs { BrowserTab, css }
import server/scenarios { becomes_true, wait }
import ../share/measure { Amount, Definition, Ratio }
import ../share/suggestions { guest_rating, occupancy, typed_complaints, typed_occupancy }
import ./main { play }
import ./measures { new_formulas, occupancy_with }
import ./reports { sold, type_counts }
import ./scenes { League, empty_rooms, february, march, open_league }

with scenarios, test_tabs

const pounds = Definition { name: "Revenue", unit: "£", precision: :whole, highest: 100_000 }
const euros = Definition { ..pounds, unit: "€" }

fn is_refused(tab: BrowserTab) -> Bool {
  tab.click("Send for approval")
  tab.count(css(".form-error, .field-error")) > 0
}

fn figures_in_review(league: League) -> List<Text> {
  sent = league.desk().hotels.first_where(it => it.name == "Abbey")?.submission else return []
  sent.measures.filter_map(it => it.definition.show(try sent.figures.get(it.id)))
}

// ## What the server refuses

test "a form is accepted just if each of its measures still means what it showed" {
  play(() => {
    league = open_league()
    if each(false, true) { league.ann.send([70, 7, 3]) }
    (call, at) = (league.ann.sending([80, 8, 2]), each(0..3))
    shown = league.desk().measures[at].definition
    (edited, means_the_same) = each(
      (Definition { ..shown, name: "Energy" }, false),
      (Definition { ..shown, unit: "kWh" }, false),
      (
        Definition { ..shown, better: if shown.better is :lower { :higher } else { :lower } },
        false,
      ),
      (Definition { ..shown, precision: :hundredths, lowest: -1, highest: 200 }, true),
    )
    league.redefine(edited, at: at)
    if means_the_same {
      expect league.ann.client.send(call).entries.map(it => it.typed) == ["80", "8", "2"]
    } else {
      expect league.ann.client.send(call) fails e and e.code == "changed_elsewhere"
    }
  })
}

test "a form is refused after a new formula or name for a count, but not a new range" {
  play(() => {
    league = open_league(measures: [occupancy])
    call = league.ann.answering([:counted(2401, 3000)])
    for definition in new_formulas() + [occupancy_with(top: "let"), occupancy_with(bottom: "all")] {
      league.redefine(definition)
      expect league.ann.client.send(call) fails e and e.code == "changed_elsewhere"
    }

    league.redefine(Definition { ..occupancy, highest: 90 })
    expect league.ann.client.send(call) succeeds
  })
}

test "a form from before the measures were reordered can't put a figure under the wrong one" {
  play(() => {
    league = open_league()
    var typed = league.ann.report().sheet
    typed.entries[0].typed = "9"
    league.director.send(Server.measures.move(typed.entries[0].measure_id, none))
    change = Edit.of(league.ann.report().sheet, typed)
    expect league.ann.client.send(
      Server.reports.send(league.ann.hotel_id, february, change)
    ) fails e and e.message.starts_with("The measures have changed.")
  })
}

// ## While the form is open

test "an 80 that was typed for Occupancy isn't sent as Empty rooms until its manager has looked" {
  play(() => {
    league = open_league()
    tab = league.ann.client.open_tab("/figures")
    tab.type("Occupancy", "80")
    league.redefine(empty_rooms)
    if each(false, true) {
      expect becomes_true(15s, () => tab.has_text(css("form"), "Empty rooms"))
    }

    tab.click("Send for approval")
    expect league.ann.report().status is none
    expect tab.has_text(css("form"), "changed") and tab.value("Empty rooms") == "80"

    tab.type("Empty rooms", "20")
    tab.click("Send for approval")
    expect league.ann.report().sheet.entries[0].typed == "20"
  })
}

test "a form begun before a switch to counts is refused once, and last time's figure stays" {
  play(() => {
    league = open_league(measures: [typed_occupancy, guest_rating])
    league.enter(league.ann, [80])
    league.close()
    league.open(march)
    tab = league.ann.client.open_tab("/figures")
    tab.type("Occupancy", "81")
    tab.type("Guest rating", "8")
    league.redefine(occupancy)
    if each(false, true) { expect becomes_true(15s, () => tab.is_visible(sold)) }

    tab.click("Send for approval")
    expect league.ann.report().status is none and tab.has_text(css("form"), "changed")
    expect tab.texts(css(".previous")) == ["Last time: 80.0%"]

    type_counts(tab, "2,460", "3,000")
    tab.click("Send for approval")
    expect league.submission(league.ann).value.figures.values() == [82, 8]
  })
}

test "a form begun before any other new formula is refused once too" {
  play(() => {
    league = open_league(measures: [occupancy, guest_rating])
    tab = league.ann.client.open_tab("/figures")
    type_counts(tab, "1,601", "2,000")
    tab.type("Guest rating", "8")
    edited = each(typed_occupancy, Definition { ..occupancy, precision: :hundredths })
    league.redefine(edited)
    tab.click("Send for approval")
    expect league.ann.report().status is none and tab.has_text(css("form"), "changed")

    if edited == typed_occupancy { tab.type("Occupancy", "79") }
    tab.click("Send for approval")
    expect league.submission(league.ann).value.figures.values()
      == [if edited == typed_occupancy { 79 } else { 80.05 }, 8]
  })
}

test "what a manager has typed stays with its measure when the director changes the list" {
  play(() => {
    league = open_league()
    tab = league.ann.client.open_tab("/figures")
    tab.type("Occupancy", "70")
    tab.type("Complaints per 100 stays", "3")
    ids = league.desk().measures.map(it => it.id)
    league.remove_measure(1)
    league.director.send(Server.measures.move(ids[0], none))
    _ = league.director.send(Server.measures.add(Definition { name: "Energy" }))
    expect becomes_true(15s, () => tab.has_text(css("form"), "Energy"))

    // The first press only points out what has changed.
    tab.click("Send for approval")
    tab.click("Send for approval")
    expect league.ann.report().sheet.entries.map(it => it.typed) == ["3", "70", ""]
  })
}

// ## After Back, a link or a reload

// How a manager comes to be at the form once the measures have changed.
type Way = stay | back | link | reload | two_reloads | new_tab

fn Way.leave(self, tab: BrowserTab) {
  if self is :back | :link { tab.click("Table") }
  if self is :new_tab { tab.close() }
}

fn Way.come_back(self, league: League, edit tab: BrowserTab) {
  match self {
    :stay => {}
    :back => tab.back()
    :link => tab.click("Figures")
    :reload => tab.reload()
    :two_reloads => for _ in 0..2 { tab.reload() }
    :new_tab => tab = league.ann.client.open_tab("/figures")
  }
}

test "pounds aren't sent as euros at the first press, however their manager comes back" {
  play(() => {
    league = open_league(measures: [pounds])
    var tab = league.ann.client.open_tab("/figures")
    way = each(Way.back, :link, :reload, :two_reloads)
    tab.type("Revenue", "5200")
    way.leave(tab)
    league.redefine(euros)
    wait(each(0s, 2s))
    way.come_back(league, edit tab)
    wait(1s)
    expect is_refused(tab) and figures_in_review(league) == []
    expect tab.has_text(css(".form-error"), "changed") and tab.value("Revenue") == "5200"
    expect not is_refused(tab) and figures_in_review(league) == ["€5,200"]
  })
}

test "after a reload, counts are refused once for a new formula or direction, and not for a range" {
  play(() => {
    shown = Definition { ..occupancy, highest: 1000 }
    per_thousand = shown.ratio.map(it => Ratio { ..it, multiplier: :thousand })
    league = open_league(measures: [shown])
    tab = league.ann.client.open_tab("/figures")
    tab.type("Occupancy: room nights sold", "2,400")
    tab.type("Occupancy: room nights available", "3,000")
    (edited, means_the_same, figure) = each(
      (Definition { ..shown, ratio: per_thousand }, false, "800.0%"),
      (Definition { ..shown, precision: :whole }, false, "80%"),
      (Definition { ..shown, better: :lower }, false, "80.0%"),
      (Definition { ..shown, highest: 2000 }, true, "80.0%"),
      (shown, true, "80.0%"),
    )
    league.redefine(edited)
    tab.reload()
    if not means_the_same { expect is_refused(tab) and figures_in_review(league) == [] }
    expect not is_refused(tab) and figures_in_review(league) == [figure]
  })
}

test "a change that arrives on the open form is refused once, with a reload before or after" {
  play(() => {
    league = open_league(measures: [pounds])
    tab = league.ann.client.open_tab("/figures")
    tab.type("Revenue", "5200")
    league.redefine(euros)
    wait(each(0s, 2s))
    if each(false, true) { tab.reload() }
    expect is_refused(tab) and figures_in_review(league) == []
    if each(false, true) { tab.reload() }
    expect not is_refused(tab) and figures_in_review(league) == ["€5,200"]
  })
}

test "after a measure is moved and the page reloaded, each figure stays with its own measure" {
  play(() => {
    league = open_league(measures: [typed_occupancy, guest_rating])
    tab = league.ann.client.open_tab("/figures")
    tab.type("Occupancy", "9")
    tab.type("Guest rating", "8")
    league.director.send(Server.measures.move(league.desk().measures[0].id, none))
    tab.reload()
    expect tab.value("Occupancy") == "9" and tab.value("Guest rating") == "8"
    expect is_refused(tab) and figures_in_review(league) == []
    expect not is_refused(tab) and figures_in_review(league) == ["8.0", "9.0%"]
  })
}

test "a double press doesn't skip the refusal" {
  play(() => {
    league = open_league(measures: [pounds])
    tab = league.ann.client.open_tab("/figures")
    tab.type("Revenue", "5200")
    league.redefine(euros)
    if each(false, true) { tab.reload() }
    wait(2s)
    tab.double_click("Send for approval")
    wait(2s)
    expect figures_in_review(league) == [] and tab.has_text(css(".form-error"), "changed")
    expect not is_refused(tab) and figures_in_review(league) == ["€5,200"]
  })
}

test "a note that's too long doesn't use up the warning about the measures" {
  play(() => {
    league = open_league(measures: [pounds])
    (tab, note) = (league.ann.client.open_tab("/figures"), "Note to your director (optional)")
    tab.type("Revenue", "5200")
    league.redefine(euros)
    tab.reload()
    tab.paste(note, "x".repeat(501))
    expect is_refused(tab) and tab.is_visible("Keep the note to 500 characters.")
    tab.type(note, "Short")
    expect is_refused(tab) and tab.has_text(css(".form-error"), "The measures have changed")
    expect not is_refused(tab) and figures_in_review(league) == ["€5,200"]
  })
}

test "a device that has filled up is refused only once too" {
  play(() => {
    league = open_league(measures: [pounds])
    tab = league.ann.client.open_tab("/figures")
    tab.type("Revenue", "5200")
    league.redefine(euros)
    tab.reload()
    tab.set_storage_full(true)
    expect is_refused(tab) and figures_in_review(league) == []
    expect not is_refused(tab) and figures_in_review(league) == ["€5,200"]
  })
}

test "each tab answers for its own typing" {
  play(() => {
    league = open_league(measures: [pounds, guest_rating])
    first = league.ann.client.open_tab("/figures")
    first.type("Revenue", "5200")
    league.redefine(euros)
    second = league.ann.client.open_tab("/figures")
    second.type("Guest rating", "8")
    expect not is_refused(second) and figures_in_review(league) == ["8.0"]
    first.reload()
    expect is_refused(first) and figures_in_review(league) == ["8.0"]
    expect not is_refused(first) and figures_in_review(league) == ["€5,200", "8.0"]
  })
}

test "a closed tab's typing is only quoted if its measure has changed, even back to what it was" {
  play(() => {
    league = open_league(measures: [pounds])
    tab = league.ann.client.open_tab("/figures")
    (typed_in, reopened_in) = each((pounds, pounds), (pounds, euros), (euros, pounds))
    league.redefine(typed_in)
    wait(2s)
    tab.type("Revenue", "5200")
    wait(5s)
    tab.close()
    league.redefine(reopened_in)
    reopened = league.ann.client.open_tab("/figures")
    wait(2s)
    if typed_in == reopened_in {
      expect not is_refused(reopened) and figures_in_review(league) == ["£5,200"]
    } else {
      expect reopened.value("Revenue") == "" and reopened.has_text(css("#notices"), "“5200”")
    }
  })
}

// ## A measure that's removed or added

type Choice = keep_mine | use_theirs | neither

// The form needn't offer a choice.
fn choose(tab: BrowserTab, choice: Choice) {
  if choice is :neither { return }
  label = if choice is :keep_mine { "Keep mine" } else { "Use theirs" }
  if tab.is_visible(label) { tab.click(label) }
}

test "after a measure is removed, the second press sends the rest, whichever choice was made" {
  play(() => {
    removed = each(guest_rating, Definition { ..guest_rating, ratio: per_room })
    league = open_league(measures: [typed_occupancy, removed, typed_complaints])
    tab = league.ann.client.open_tab("/figures")
    tab.type("Occupancy", "81")
    if removed.ratio is none {
      tab.type("Guest rating", "7")
    } else {
      tab.type("Guest rating: takings", "70")
      tab.type("Guest rating: rooms", "10")
    }

    tab.type("Complaints per 100 stays", "3")
    league.remove_measure(1)
    wait(each(0s, 2s))
    expect is_refused(tab) and figures_in_review(league) == []
    choose(tab, each(Choice.all))
    expect not is_refused(tab) and figures_in_review(league) == ["81.0%", "3.0"]
  })
}

test "a measure that's removed before any typing costs no press" {
  play(() => {
    league = open_league(measures: [typed_occupancy, guest_rating])
    if each(false, true) { league.ann.send([70, 7]) }
    tab = league.ann.client.open_tab("/figures")
    league.remove_measure(1)
    wait(2s)
    tab.type("Occupancy", "81")
    expect not is_refused(tab) and figures_in_review(league) == ["81.0%"]
  })
}

test "a measure that's removed while its manager is away is refused once too" {
  play(() => {
    league = open_league(measures: [typed_occupancy, guest_rating])
    var tab = league.ann.client.open_tab("/figures")
    tab.type("Occupancy", "81")
    tab.type("Guest rating", "7")
    way = each(Way.reload, :back)
    way.leave(tab)
    league.remove_measure(1)
    wait(2s)
    way.come_back(league, edit tab)
    wait(1s)
    expect is_refused(tab) and figures_in_review(league) == []
    expect not is_refused(tab) and figures_in_review(league) == ["81.0%"]
  })
}

test "a figure for a measure that was added after typing began is sent or cleared, as chosen" {
  play(() => {
    league = open_league(measures: [typed_occupancy])
    tab = league.ann.client.open_tab("/figures")
    tab.type("Occupancy", "81")
    _ = league.director.send(Server.measures.add(guest_rating))
    wait(2s)
    tab.type("Guest rating", "7")
    expect is_refused(tab) and figures_in_review(league) == []
    (label, sent) = each(("Keep mine", "81.0% 7.0"), ("Use theirs", "81.0%"))
    tab.click(label)
    expect not is_refused(tab) and figures_in_review(league).join(" ") == sent
  })
}

// ## Drawn visits to the form

const per_room = Ratio { top: "takings", bottom: "rooms", multiplier: :one }

// Two versions of Revenue mean the same just if they have the same `sense`.
table Version | sense: Int | definition: Definition {
  pounds      | 1          | pounds
  wider       | 1          | Definition { ..pounds, highest: 200_000, precision: :tenths }
  euros       | 2          | euros
  reversed    | 3          | Definition { ..pounds, better: :lower }
  renamed     | 4          | Definition { ..pounds, name: "Profit" }
  counted     | 5          | Definition { ..pounds, ratio: per_room }
  finer       | 6          | Definition { ..pounds, ratio: per_room, precision: :tenths }
}

// The manager may type, then leaves or stays while the director saves a version, and may press.
data Visit { types: Bool, way: Way, version: Version, presses: Bool }

// `unchecked` has each figure that was typed since the last press, with the sense that it had.
data Model {
  version: Version = :pounds,
  unchecked: Map<Int, Int> = Map(),
  has_begun: Bool = false,
  may_refuse: Bool = false,
}

fn fields_of(version: Version) -> List<Text> {
  Definition { name, ratio, .. } = version.definition
  if ratio is none { [name] } else { ["{name}: takings", "{name}: rooms"] }
}

fn press(league: League, tab: BrowserTab, edit model: Model) {
  typed = tab.value(fields_of(model.version)[0]).to_int()
  is_stale =
    typed is some(figure) and model.unchecked.get(figure) is some(it) and it != model.version.sense
  before = figures_in_review(league)
  was_refused = is_refused(tab)
  if is_stale { expect was_refused }
  if was_refused { expect figures_in_review(league) == before }
  may_refuse = model.may_refuse
  model.may_refuse = false
  model.unchecked.clear()

  // A blank form is always refused.
  figure = typed else return
  if was_refused {
    expect may_refuse
  } else {
    expect figures_in_review(league) == [model.version.definition.show(Amount.units(100 * figure))]
    model.has_begun = false
  }
}

test "a figure whose measure has changed is refused once, and then it's sent" (visits: [Visit; 5]) {
  set_time_limit(5m)
  play(() => {
    league = open_league(measures: [pounds])
    var tab = league.ann.client.open_tab("/figures"), model = Model {}
    for i, visit in visits {
      if visit.types {
        for at, field in fields_of(model.version) {
          tab.type(field, "{if at == 0 { 50 + i } else { 1 }}")
        }

        model.unchecked[50 + i] = model.version.sense
        model.has_begun = true
      }

      visit.way.leave(tab)

      // A measure's formula is fixed once a figure has been sent for it.
      (from, to) = (model.version, visit.version)
      if figures_in_review(league) == [] or from.definition.formula() == to.definition.formula() {
        league.redefine(to.definition)
        model.version = to
        if model.has_begun and from.sense != to.sense { model.may_refuse = true }
      }

      visit.way.come_back(league, edit tab)
      wait(2s)
      if visit.presses { press(league, tab, edit model) }
    }

    for _ in 0..2 { press(league, tab, edit model) }
  })
}

// ## Drawn changes to the list of measures

type Slot = Int where 0 <= it <= 3

type Upset =
  | type_in(Slot)
  | remove(Slot)
  | move_last(Slot)
  | new_unit(Slot)
  | add(is_counted: Bool)
  | catch_up
  | press_and_choose(Choice)

// What's typed for a measure, as a figure or as a top count over 1.
fn entry_field(definition: Definition) -> Text {
  if definition.ratio is none { definition.name } else { "{definition.name}: takings" }
}

test "whatever happened to the measures, one of two presses sends what the form shows" (
  upsets: [Upset; 8],
  choice: Choice,
) {
  set_time_limit(5m)
  play(() => {
    counted = Definition { ..pounds, name: "Yield", ratio: per_room }
    league = open_league(measures: [pounds, counted, Definition { ..pounds, name: "Costs" }])
    (director, tab) = (league.director, league.ann.client.open_tab("/figures"))
    for field in ["Revenue", "Yield: takings", "Yield: rooms", "Costs"] { tab.type(field, "1") }
    var has_typed_for_new = false
    for i, upset in upsets {
      listed = league.desk().measures
      match upset {
        :type_in(slot) => {
          wait(2s)
          definition = listed[slot % listed.size].definition
          if definition.name.starts_with("New") { has_typed_for_new = true }
          tab.type(entry_field(definition), "{50 + i}")
          if definition.ratio is not none { tab.type("{definition.name}: rooms", "1") }
        }
        :remove(slot) => if listed.size > 1 { league.remove_measure(slot % listed.size) }
        :move_last(slot) => director.send(Server.measures.move(listed[slot % listed.size].id, none))
        :new_unit(slot) => {
          at = slot % listed.size
          league.redefine(Definition { ..listed[at].definition, unit: "unit {i}" }, at: at)
        }
        :add(is_counted) => {
          added = Definition { ..(if is_counted { counted } else { pounds }), name: "New {i}" }
          _ = director.send(Server.measures.add(added))
        }
        :catch_up => wait(2s)
        :press_and_choose(made) => if is_refused(tab) { choose(tab, made) }
      }
    }

    // A change that reaches the page after a refusal earns another.
    wait(2s)
    if is_refused(tab) {
      // The question about a figure for a new measure needs an answer (NOTES.md).
      choose(tab, if has_typed_for_new and choice is :neither { :keep_mine } else { choice })
      _ = is_refused(tab)
    }

    shown = league.desk().measures.filter_map(it => {
      typed = try tab.value(entry_field(it.definition)).to_int()
      it.definition.show(Amount.units(100 * typed))
    })

    expect tab.texts(css(".form-error, .field-error"))
      == if shown.is_empty() { ["Enter at least one figure."] } else { [] }
    expect figures_in_review(league) == shown
  })
}
