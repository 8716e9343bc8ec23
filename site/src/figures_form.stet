// Sends a manager's figures, and refuses them once if the measures have changed since typing began.
// That's so that 5,200 pounds isn't sent as 5,200 euros before anyone has looked.
//
// Who refuses depends on who knows of the change:
// 1. The draft, if the change reached the form while it was open. Stet stops the press when the
//    submit handler reads `form`.
// 2. The server, if the change hasn't reached the page yet. `change.over`, in `reports.send`, fails
//    with "changed_elsewhere".
// 3. This page, after Back, a link or a reload. Stet puts the text back, but into a new draft, so
//    neither that nor the server can tell what it was typed for. `unsent_typing` remembers.
// The page notices the change in the first two cases as well, and so thinks that it owes a refusal.
// Each of those settles that, or the manager would be refused twice.
//
// Behind all three, `reports.check_entries_match` refuses any sheet whose entries aren't today's
// measures. It does so every time, so this form has to see that the next press gets past it.
import calls { Edit }
import editing { Draft }
import form_state
import icons { Icon }
import json { Json }
import page { Storage }
import widgets/toasts
import ../../share/measure { Measure }
import ../../src/reports { OwnReport, Sheet }
import ./sheet_fields { SheetFields }

pub view FiguresForm(report: OwnReport) {
  var draft = Draft.of(report.sheet)
  live typing = unsent_typing("figures {report.hotel_id} {report.month}", report.measures)
  var has_server_refused = false

  // Case 3.
  fn refuse_here() {
    // Stet drops the second half of a double press only if the first led to a mutation. So this
    // makes one that can't be saved, or that half would send the figures.
    blank = Sheet { entries: [], note: "" }
    await Server.reports.send(report.hotel_id, report.month, Edit.of(blank, blank)) catch _ {}
    fail calls.invalid(
      "The measures have changed since you began typing. Check your figures, and send them again."
    )
  }

  fn send(is_refusal_owed: Bool, change: Edit<Sheet>) {
    if is_refusal_owed { await refuse_here() }
    await Server.reports.send(report.hotel_id, report.month, change) catch refusal {
      if refusal.code == "changed_elsewhere" { @has_server_refused = true }
      fail refusal
    }

    @typing.forget()
    toasts.show("Your figures have been sent.", kind: :success)
  }

  // Case 2. `send` can't do this itself, since it still has the old measures when it's refused,
  // while a task gets the new ones.
  task count_servers_refusal {
    run while @has_server_refused

    _ = @typing.settle_owed_refusal()
    @has_server_refused = false
  }

  // A draft keeps a row that was typed in, even once its measure is removed, and asks whether to
  // keep it. But the server would refuse that row at every press. Until typing begins, a draft
  // drops such rows by itself.
  task drop_removed_rows {
    restart on report.measures

    if form_state.is_dirty("figures") {
      @draft.entries.retain(entry => report.measures.any(it => it.id == entry.measure_id.value()))
    }
  }

  <form
    id="figures"
    class="card"
    edits={edit @draft}
    key={@typing.form_key}
    on.input={@typing.note_keystroke()}
    on.submit={
      // This comes before `form` is read, so that the draft's refusal settles it in case 1. A draft
      // that has no value is stopped for a note that's too long, which mustn't settle anything.
      was_owed = @draft.value() is not none and @typing.settle_owed_refusal()
      await send(was_owed, form)
    }
  >
    <SheetFields report={report} draft={edit @draft}/>
    <footer><button class="primary"><Icon name={icons.send}/>"Send for approval"</button></footer>
  </form>
}

// ## What the page remembers, for case 3

// A tab keeps this in its own storage, from the first keystroke until the figures are sent.
// `typed_under` has the version of the measures at the last press, if there was one, and each that
// was showing at a keystroke since. A refusal is owed if any of them isn't today's.
data TypingRecord { form_key: Text, typed_under: List<Text> }

TypingRecord is Json

// `name` says which report it's for.
helper unsent_typing(name: Str, measures: [Measure]) {
  live version = json.encode(measures.map(it => (it.id, it.definition.meaning())))

  // Stet puts text back only into a form with the same key, and otherwise quotes it in a notice.
  // A tab that has a record keeps its key, so its text goes back whatever has changed.
  pub var form_key = saved_record(name)?.form_key else new_form_key(name, @version)

  pub fn note_keystroke() {
    var typed_under = saved_record(name)?.typed_under else []
    if not typed_under.has(@version) { typed_under.push(@version) }
    _ = save_record(name, TypingRecord { form_key: @form_key, typed_under })

    // This text isn't for the version in its form's key. If the director changed the measures back,
    // a new tab would get that key again, and the text with it.
    if @form_key != new_form_key(name, @version) { retire_form_keys(name) }
  }

  // Returns whether a refusal was owed. Afterward none is, until the measures change again.
  pub fn settle_owed_refusal() -> Bool {
    record = saved_record(name) else return false

    // If the device is full, the old record would refuse every press.
    if not save_record(name, TypingRecord { ..record, typed_under: [@version] }) { forget() }
    record.typed_under != [@version]
  }

  pub fn forget() { _ = Storage.set(:session, name, none) }
}

fn saved_record(name: Str) -> TypingRecord? {
  json.try_decode<TypingRecord>(try Storage.get(:session, name))
}

// Returns false if the device is full.
fn save_record(name: Str, record: TypingRecord) -> Bool {
  Storage.set(:session, name, json.encode(record))
}

// A closed tab's text outlasts its record, so nothing could refuse it. With the version in the key,
// that text goes back only if these are the measures that it was typed for.
fn new_form_key(name: Str, version: Str) -> Text {
  "{name} {version} {Storage.get(:local, name) else ""}"
}

// No tab on this device will make any of this report's earlier keys again.
fn retire_form_keys(name: Str) { _ = Storage.set(:local, name, page.uuid()) }
