// Figures that are typed, and not yet sent when the measures change.
import test_tabs { BrowserTab, css }
import server/scenarios { wait }
import ../share/measure { Amount, Definition, Ratio }
import ../share/suggestions { guest_rating, occupancy, typed_complaints, typed_occupancy }
import ./main { play }
import ./measures
import ./scenes { League, open_league }

with scenarios, test_tabs

const pounds = Definition { name: "Revenue", unit: "£", precision: :whole, highest: 100_000 }
const euros = Definition { ..pounds, unit: "€" }

fn is_refused(tab: BrowserTab) -> Bool {
  tab.click("Send for approval")
  tab.count(css(".form-error, .field-error")) > 0
}

fn figures_in_review(league: League) -> List<Text> {
  sent = league.desk().hotels.first_where(it => it.name == "Abbey")?.submission else return []
  sent.measures.filter_map(it => it.definition.show(try sent.figures.get(it.id)))
}

type Return = back | link | reload | two_reloads

test "pounds aren't sent as euros at the first press, however their manager comes back" {
  play(() => {
    league = open_league(measures: [pounds])
    (tab, way) = (league.ann.client.open_tab("/figures"), each(Return.all))
    tab.type("Revenue", "5200")
    if way is :back | :link { tab.click("Table") }
    league.redefine(euros)
    wait(each(0s, 2s))
    match way {
      :back => tab.back()
      :link => tab.click("Figures")
      :reload => tab.reload()
      :two_reloads => for _ in 0..2 { tab.reload() }
    }

    wait(1s)
    expect is_refused(tab) and figures_in_review(league) == []
    expect tab.has_text(css(".form-error"), "changed") and tab.value("Revenue") == "5200"
    expect not is_refused(tab) and figures_in_review(league) == ["€5,200"]
  })
}

test "after a reload, counts are refused once for a new formula or direction, and not for a range" {
  play(() => {
    shown = Definition { ..occupancy, highest: 1000 }
    per_thousand = shown.ratio.map(it => Ratio { ..it, multiplier: :thousand })
    league = open_league(measures: [shown])
    tab = league.ann.client.open_tab("/figures")
    tab.type("Occupancy: room nights sold", "2,400")
    tab.type("Occupancy: room nights available", "3,000")
    (edited, means_the_same, figure) = each(
      (Definition { ..shown, ratio: per_thousand }, false, "800.0%"),
      (Definition { ..shown, precision: :whole }, false, "80%"),
      (Definition { ..shown, better: :lower }, false, "80.0%"),
      (Definition { ..shown, highest: 2000 }, true, "80.0%"),
      (shown, true, "80.0%"),
    )
    league.redefine(edited)
    tab.reload()
    if not means_the_same { expect is_refused(tab) and figures_in_review(league) == [] }
    expect not is_refused(tab) and figures_in_review(league) == [figure]
  })
}

test "a change that arrives on the open form is refused once, with a reload before or after" {
  play(() => {
    league = open_league(measures: [pounds])
    tab = league.ann.client.open_tab("/figures")
    tab.type("Revenue", "5200")
    league.redefine(euros)
    wait(each(0s, 2s))
    if each(false, true) { tab.reload() }
    expect is_refused(tab) and figures_in_review(league) == []
    if each(false, true) { tab.reload() }
    expect not is_refused(tab) and figures_in_review(league) == ["€5,200"]
  })
}

test "after a measure is moved and the page reloaded, each figure stays with its own measure" {
  play(() => {
    league = open_league(measures: [typed_occupancy, guest_rating])
    tab = league.ann.client.open_tab("/figures")
    tab.type("Occupancy", "9")
    tab.type("Guest rating", "8")
    league.director.send(Server.measures.move(league.desk().measures[0].id, none))
    tab.reload()
    expect tab.value("Occupancy") == "9" and tab.value("Guest rating") == "8"
    expect is_refused(tab) and figures_in_review(league) == []
    expect not is_refused(tab) and figures_in_review(league) == ["8.0", "9.0%"]
  })
}

test "a double press doesn't skip the refusal" {
  play(() => {
    league = open_league(measures: [pounds])
    tab = league.ann.client.open_tab("/figures")
    tab.type("Revenue", "5200")
    league.redefine(euros)
    if each(false, true) { tab.reload() }
    wait(2s)
    tab.double_click("Send for approval")
    wait(2s)
    expect figures_in_review(league) == [] and tab.has_text(css(".form-error"), "changed")
    expect not is_refused(tab) and figures_in_review(league) == ["€5,200"]
  })
}

test "a note that's too long doesn't use up the warning about the measures" {
  play(() => {
    league = open_league(measures: [pounds])
    (tab, note) = (league.ann.client.open_tab("/figures"), "Note to your director (optional)")
    tab.type("Revenue", "5200")
    league.redefine(euros)
    tab.reload()
    tab.paste(note, "x".repeat(501))
    expect is_refused(tab) and tab.is_visible("Keep the note to 500 characters.")
    tab.type(note, "Short")
    expect is_refused(tab) and tab.has_text(css(".form-error"), "The measures have changed")
    expect not is_refused(tab) and figures_in_review(league) == ["€5,200"]
  })
}

test "a device that has filled up is refused only once too" {
  play(() => {
    league = open_league(measures: [pounds])
    tab = league.ann.client.open_tab("/figures")
    tab.type("Revenue", "5200")
    league.redefine(euros)
    tab.reload()
    tab.set_storage_full(true)
    expect is_refused(tab) and figures_in_review(league) == []
    expect not is_refused(tab) and figures_in_review(league) == ["€5,200"]
  })
}

test "each tab answers for its own typing" {
  play(() => {
    league = open_league(measures: [pounds, guest_rating])
    first = league.ann.client.open_tab("/figures")
    first.type("Revenue", "5200")
    league.redefine(euros)
    second = league.ann.client.open_tab("/figures")
    second.type("Guest rating", "8")
    expect not is_refused(second) and figures_in_review(league) == ["8.0"]
    first.reload()
    expect is_refused(first) and figures_in_review(league) == ["8.0"]
    expect not is_refused(first) and figures_in_review(league) == ["€5,200", "8.0"]
  })
}

test "a closed tab's typing is only quoted if its measure has changed, even back to what it was" {
  play(() => {
    league = open_league(measures: [pounds])
    tab = league.ann.client.open_tab("/figures")
    (typed_in, reopened_in) = each((pounds, pounds), (pounds, euros), (euros, pounds))
    league.redefine(typed_in)
    wait(2s)
    tab.type("Revenue", "5200")
    wait(5s)
    tab.close()
    league.redefine(reopened_in)
    reopened = league.ann.client.open_tab("/figures")
    wait(2s)
    if typed_in == reopened_in {
      expect not is_refused(reopened) and figures_in_review(league) == ["£5,200"]
    } else {
      expect reopened.value("Revenue") == "" and reopened.has_text(css("#notices"), "“5200”")
    }
  })
}

// ## A measure that's removed

type Choice = keep_mine | use_theirs | neither

// The form needn't offer a choice.
fn choose(tab: BrowserTab, choice: Choice) {
  if choice is :neither { return }
  label = if choice is :keep_mine { "Keep mine" } else { "Use theirs" }
  if tab.is_visible(label) { tab.click(label) }
}

test "after a measure is removed, the second press sends the rest, whichever choice was made" {
  play(() => {
    removed = each(guest_rating, Definition { ..guest_rating, ratio: per_room })
    league = open_league(measures: [typed_occupancy, removed, typed_complaints])
    tab = league.ann.client.open_tab("/figures")
    tab.type("Occupancy", "81")
    if removed.ratio is none {
      tab.type("Guest rating", "7")
    } else {
      tab.type("Guest rating: takings", "70")
      tab.type("Guest rating: rooms", "10")
    }

    tab.type("Complaints per 100 stays", "3")
    league.remove_measure(1)
    wait(each(0s, 2s))
    expect is_refused(tab) and figures_in_review(league) == []
    choose(tab, each(Choice.all))
    expect not is_refused(tab) and figures_in_review(league) == ["81.0%", "3.0"]
  })
}

test "a measure that's removed before any typing costs no press" {
  play(() => {
    league = open_league(measures: [typed_occupancy, guest_rating])
    if each(false, true) { league.ann.send([70, 7]) }
    tab = league.ann.client.open_tab("/figures")
    league.remove_measure(1)
    wait(2s)
    tab.type("Occupancy", "81")
    expect not is_refused(tab) and figures_in_review(league) == ["81.0%"]
  })
}

test "a measure that's removed while its manager is away is refused once too" {
  play(() => {
    league = open_league(measures: [typed_occupancy, guest_rating])
    tab = league.ann.client.open_tab("/figures")
    tab.type("Occupancy", "81")
    tab.type("Guest rating", "7")
    is_away = each(false, true)
    if is_away { tab.click("Table") }
    league.remove_measure(1)
    wait(2s)
    if is_away { tab.back() } else { tab.reload() }
    wait(1s)
    expect is_refused(tab) and figures_in_review(league) == []
    expect not is_refused(tab) and figures_in_review(league) == ["81.0%"]
  })
}

test "a figure for a measure that was added after typing began is sent or cleared, as chosen" {
  play(() => {
    league = open_league(measures: [typed_occupancy])
    tab = league.ann.client.open_tab("/figures")
    tab.type("Occupancy", "81")
    _ = league.director.send(Server.measures.add(guest_rating))
    wait(2s)
    tab.type("Guest rating", "7")
    expect is_refused(tab) and figures_in_review(league) == []
    (label, sent) = each(("Keep mine", "81.0% 7.0"), ("Use theirs", "81.0%"))
    tab.click(label)
    expect not is_refused(tab) and figures_in_review(league).join(" ") == sent
  })
}

// ## Drawn visits to the form

const per_room = Ratio { top: "takings", bottom: "rooms", multiplier: :one }

// Two versions of Revenue mean the same just if they have the same `sense`.
table Version | sense: Int | definition: Definition {
  pounds      | 1          | pounds
  wider       | 1          | Definition { ..pounds, highest: 200_000, precision: :tenths }
  euros       | 2          | euros
  reversed    | 3          | Definition { ..pounds, better: :lower }
  renamed     | 4          | Definition { ..pounds, name: "Profit" }
  counted     | 5          | Definition { ..pounds, ratio: per_room }
  finer       | 6          | Definition { ..pounds, ratio: per_room, precision: :tenths }
}

type Way = stay | back | link | reload | new_tab

// The manager may type, then leaves or stays while the director saves a version, and may press.
data Visit { types: Bool, way: Way, version: Version, presses: Bool }

// `unchecked` has each figure that was typed since the last press, with the sense that it had.
data Model {
  version: Version = :pounds,
  unchecked: Map<Int, Int> = Map(),
  has_begun: Bool = false,
  may_refuse: Bool = false,
}

fn fields_of(version: Version) -> List<Text> {
  Definition { name, ratio, .. } = version.definition
  if ratio is none { [name] } else { ["{name}: takings", "{name}: rooms"] }
}

fn press(league: League, tab: BrowserTab, edit model: Model) {
  typed = tab.value(fields_of(model.version)[0]).to_int()
  is_stale =
    typed is some(figure) and model.unchecked.get(figure) is some(it) and it != model.version.sense
  before = figures_in_review(league)
  was_refused = is_refused(tab)
  if is_stale { expect was_refused }
  if was_refused { expect figures_in_review(league) == before }
  may_refuse = model.may_refuse
  model.may_refuse = false
  model.unchecked.clear()

  // A blank form is always refused.
  figure = typed else return
  if was_refused {
    expect may_refuse
  } else {
    expect figures_in_review(league) == [model.version.definition.show(Amount.units(100 * figure))]
    model.has_begun = false
  }
}

test "a figure whose measure has changed is refused once, and then it's sent" (visits: [Visit; 5]) {
  set_time_limit(5m)
  play(() => {
    league = open_league(measures: [pounds])
    var tab = league.ann.client.open_tab("/figures"), model = Model {}
    for i, visit in visits {
      if visit.types {
        for at, field in fields_of(model.version) {
          tab.type(field, "{if at == 0 { 50 + i } else { 1 }}")
        }

        model.unchecked[50 + i] = model.version.sense
        model.has_begun = true
      }

      if visit.way is :back | :link { tab.click("Table") }
      if visit.way is :new_tab { tab.close() }

      // A measure's formula is fixed once a figure has been sent for it.
      (from, to) = (model.version, visit.version)
      if figures_in_review(league) == [] or from.definition.formula() == to.definition.formula() {
        league.redefine(to.definition)
        model.version = to
        if model.has_begun and from.sense != to.sense { model.may_refuse = true }
      }

      match visit.way {
        :stay => {}
        :back => tab.back()
        :link => tab.click("Figures")
        :reload => tab.reload()
        :new_tab => tab = league.ann.client.open_tab("/figures")
      }

      wait(2s)
      if visit.presses { press(league, tab, edit model) }
    }

    for _ in 0..2 { press(league, tab, edit model) }
  })
}

// ## Drawn changes to the list of measures

type Slot = Int where 0 <= it <= 3

type Upset =
  | type_in(Slot)
  | remove(Slot)
  | move_last(Slot)
  | new_unit(Slot)
  | add(is_counted: Bool)
  | catch_up
  | press_and_choose(Choice)

// What's typed for a measure, as a figure or as a top count over 1.
fn entry_field(definition: Definition) -> Text {
  if definition.ratio is none { definition.name } else { "{definition.name}: takings" }
}

test "whatever happened to the measures, one of two presses sends what the form shows" (
  upsets: [Upset; 8],
  choice: Choice,
) {
  set_time_limit(5m)
  play(() => {
    counted = Definition { ..pounds, name: "Yield", ratio: per_room }
    league = open_league(measures: [pounds, counted, Definition { ..pounds, name: "Costs" }])
    (director, tab) = (league.director, league.ann.client.open_tab("/figures"))
    for field in ["Revenue", "Yield: takings", "Yield: rooms", "Costs"] { tab.type(field, "1") }
    var has_typed_for_new = false
    for i, upset in upsets {
      listed = league.desk().measures
      match upset {
        :type_in(slot) => {
          wait(2s)
          definition = listed[slot % listed.size].definition
          if definition.name.starts_with("New") { has_typed_for_new = true }
          tab.type(entry_field(definition), "{50 + i}")
          if definition.ratio is not none { tab.type("{definition.name}: rooms", "1") }
        }
        :remove(slot) => if listed.size > 1 { league.remove_measure(slot % listed.size) }
        :move_last(slot) => director.send(Server.measures.move(listed[slot % listed.size].id, none))
        :new_unit(slot) => {
          at = slot % listed.size
          league.redefine(Definition { ..listed[at].definition, unit: "unit {i}" }, at: at)
        }
        :add(is_counted) => {
          added = Definition { ..(if is_counted { counted } else { pounds }), name: "New {i}" }
          _ = director.send(Server.measures.add(added))
        }
        :catch_up => wait(2s)
        :press_and_choose(made) => if is_refused(tab) { choose(tab, made) }
      }
    }

    // A change that reaches the page after a refusal earns another.
    wait(2s)
    if is_refused(tab) {
      // The question about a figure for a new measure needs an answer (NOTES.md).
      choose(tab, if has_typed_for_new and choice is :neither { :keep_mine } else { choice })
      _ = is_refused(tab)
    }

    shown = league.desk().measures.filter_map(it => {
      typed = try tab.value(entry_field(it.definition)).to_int()
      it.definition.show(Amount.units(100 * typed))
    })

    expect tab.texts(css(".form-error, .field-error"))
      == if shown.is_empty() { ["Enter at least one figure."] } else { [] }
    expect figures_in_review(league) == shown
  })
}
