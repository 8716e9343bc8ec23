// Remembers what the measures meant while a manager was typing. The page puts unsent text back
// after Back, a link or a reload, but into a new form, which can't tell that they've changed since.
import json { Json }
import page { Storage }
import ../../share/measure { Measure }

// It's kept for one tab, from the first keystroke until the figures are sent. `typed_under` has
// each version of the measures that was showing at a keystroke since the last press.
data Trail { form_key: Text, typed_under: List<Text> }

Trail is Json

// `name` says which report it's for.
pub helper unsent_typing(name: Str, measures: [Measure]) {
  live version = json.encode(measures.map(it => (it.id, it.definition.meaning())))

  // Text only goes back into a form that has the same key, and is otherwise quoted. So text whose
  // trail has gone with its tab goes back only if these are the measures that it was typed for.
  pub var form_key = trail_of(name)?.form_key else first_key(name, @version)

  pub fn note_keystroke() {
    var typed_under = trail_of(name)?.typed_under else []
    if not typed_under.has(@version) { typed_under.push(@version) }
    _ = keep(name, Trail { form_key: @form_key, typed_under })

    // This text isn't for the version in its key, so that key mustn't come round again.
    if @form_key != first_key(name, @version) { _ = Storage.set(:local, name, page.uuid()) }
  }

  // Returns whether the measures have changed under the typing. It says so only once.
  pub fn take_change() -> Bool {
    trail = trail_of(name) else return false

    // If the device is full, the old trail would refuse every press.
    if not keep(name, Trail { ..trail, typed_under: [@version] }) { forget() }
    trail.typed_under != [@version]
  }

  pub fn forget() { _ = Storage.set(:session, name, none) }
}

fn first_key(name: Str, version: Str) -> Text {
  "{name} {version} {Storage.get(:local, name) else ""}"
}

fn trail_of(name: Str) -> Trail? { json.try_decode<Trail>(try Storage.get(:session, name)) }

fn keep(name: Str, trail: Trail) -> Bool { Storage.set(:session, name, json.encode(trail)) }
