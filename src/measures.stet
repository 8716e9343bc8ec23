// The measures that a director has chosen. A change applies to the open month and later ones.
import calls { Edit, Seen }
import unicode
import server/backend { Staff, Tx }
import ../share/measure { Definition, Measure }
import ./state { State }

export query list(_director: Staff, db: State) -> List<Measure> { db.measures }

export mutation add(_director: Staff, edit db: State, edit tx: Tx, definition: Definition) -> Text {
  id = tx.new_id()
  check_name_is_free(db, id, definition.name)
  db.measures.push(Measure { id, definition })
  id
}

export mutation update(
  _director: Staff,
  edit db: State,
  id: Text,
  change: Edit<Definition>,
) -> Definition {
  at = position_of(db, id)
  definition = change.over(db.measures[at].definition)
  check_name_is_free(db, id, definition.name)
  db.measures[at].definition = definition
  definition
}

export mutation remove(_director: Staff, edit db: State, id: Text, seen: Seen<Definition>) {
  at = position_of(db, id)
  seen.check_unchanged(db.measures[at].definition)
  _ = db.measures.remove(at)
}

// Puts a measure in front of another, or last if `before_id` is none.
export mutation move(_director: Staff, edit db: State, id: Text, before_id: Text?) {
  moved = db.measures.remove(position_of(db, id))
  at = if before_id is some(next) { position_of(db, next) } else { db.measures.size }
  db.measures.insert(at, moved)
}

fn position_of(db: State, id: Str) -> Size {
  db.measures.find_where(it => it.id == id)
    else fail calls.not_found("That measure has been removed.")
}

fn check_name_is_free(db: State, id: Str, name: Str) {
  for other in db.measures {
    if other.id != id and unicode.name_key(other.definition.name) == unicode.name_key(name) {
      fail calls.invalid("Another measure already has that name.", field: "name")
    }
  }
}
