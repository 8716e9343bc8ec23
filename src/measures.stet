// The measures that a director has chosen. A change applies to the open month and later ones.
import calls { Edit, Seen }
import unicode
import server/backend { Staff, Tx, User }
import ../share/measure { Definition, Measure }
import ./access
import ./review
import ./state { State }

export query list(_director: Staff, db: State) -> List<Measure> { db.measures }

export mutation add(_director: Staff, edit db: State, edit tx: Tx, definition: Definition) -> Text {
  id = tx.new_id()
  check_name_is_free(db, id, definition.name)
  db.measures.push(Measure { id, definition })
  id
}

export mutation update(
  director: Staff,
  edit db: State,
  id: Text,
  change: Edit<Definition>,
) -> Definition {
  at = position_of(db, id)
  definition = change.over(db.measures[at].definition)
  check_name_is_free(db, id, definition.name)
  check_sent_figures_fit(db, director, id, definition)
  if definition.meaning() != db.measures[at].definition.meaning() {
    review.end_approvals_of(edit db, director, id)
  }

  db.measures[at].definition = definition
  definition
}

export mutation remove(_director: Staff, edit db: State, id: Text, seen: Seen<Definition>) {
  at = position_of(db, id)
  seen.check_unchanged(db.measures[at].definition)
  _ = db.measures.remove(at)
}

// Puts a measure in front of another, or last if `before_id` is none.
export mutation move(_director: Staff, edit db: State, id: Text, before_id: Text?) {
  moved = db.measures.remove(position_of(db, id))
  at = if before_id is some(next) { position_of(db, next) } else { db.measures.size }
  db.measures.insert(at, moved)
}

fn position_of(db: State, id: Str) -> Size {
  db.measures.find_where(it => it.id == id)
    else fail calls.not_found("That measure has been removed.")
}

fn check_name_is_free(db: State, id: Str, name: Str) {
  for other in db.measures {
    if other.id != id and unicode.name_key(other.definition.name) == unicode.name_key(name) {
      fail calls.invalid("Another measure already has that name.", field: "name")
    }
  }
}

// This looks at retired hotels too, since one that's brought back has its figures again.
fn check_sent_figures_fit(db: State, director: Staff, id: Str, definition: Definition) {
  for hotel_id, hotel in access.hotels(db, director) {
    report = access.report(db, User.of_staff(director), hotel_id) else continue
    figure = report.figures.get(id) else continue
    if not definition.accepts(figure) {
      sent = db.measures[position_of(db, id)].definition.show(figure)
      fail calls.invalid(
        "{hotel.name} has already sent {sent}, which wouldn't fit. Make this change once the month is closed."
      )
    }
  }
}
