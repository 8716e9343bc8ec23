// The measures that a director has chosen. A change applies to the open month and later ones.
import calls { Edit, Seen }
import unicode
import server/backend { Staff, Tx, User }
import ../share/counts
import ../share/measure { Definition, Measure }
import ./access
import ./review
import ./state { State }

export query list(_director: Staff, db: State) -> List<Measure> { db.measures }

export mutation add(_director: Staff, edit db: State, edit tx: Tx, definition: Definition) -> Text {
  id = tx.new_id()
  check_name_is_free(db, id, definition.name)
  db.measures.push(Measure { id, definition })
  id
}

export mutation update(
  director: Staff,
  edit db: State,
  id: Text,
  change: Edit<Definition>,
) -> Definition {
  at = position_of(db, id)
  saved = db.measures[at].definition
  definition = change.over(saved)
  check_name_is_free(db, id, definition.name)
  check_sent_figures_fit(db, director, id, definition)
  if definition.meaning() != saved.meaning() { review.end_approvals_of(edit db, director, id) }
  if saved.ratio is not none and definition.ratio is not none and definition.ratio != saved.ratio {
    db.measures[at].ratio_edits += 1
  }

  db.measures[at].definition = definition
  definition
}

export mutation remove(_director: Staff, edit db: State, id: Text, seen: Seen<Definition>) {
  at = position_of(db, id)
  seen.check_unchanged(db.measures[at].definition)
  _ = db.measures.remove(at)
}

// Puts a measure in front of another, or last if `before_id` is none.
export mutation move(_director: Staff, edit db: State, id: Text, before_id: Text?) {
  moved = db.measures.remove(position_of(db, id))
  at = if before_id is some(next) { position_of(db, next) } else { db.measures.size }
  db.measures.insert(at, moved)
}

fn position_of(db: State, id: Str) -> Size {
  db.measures.find_where(it => it.id == id)
    else fail calls.not_found("That measure has been removed.")
}

fn check_name_is_free(db: State, id: Str, name: Str) {
  for other in db.measures {
    if other.id != id and unicode.name_key(other.definition.name) == unicode.name_key(name) {
      fail calls.invalid("Another measure already has that name.", field: "name")
    }
  }
}

// This looks at retired hotels too, since one that's brought back has its figures again.
fn check_sent_figures_fit(db: State, director: Staff, id: Str, definition: Definition) {
  saved = db.measures[position_of(db, id)].definition
  for hotel_id, hotel in access.hotels(db, director) {
    report = access.report(db, User.of_staff(director), hotel_id) else continue
    figure = report.figures.get(id) else continue
    sent_counts = report.counts.get(id)
    fits = if sent_counts is some(sent) {
      counts.figure_of(definition, sent) is not none
    } else {
      definition.fits_stated_range(figure)
    }

    problem = if definition.formula() != saved.formula() {
      "so how it's worked out can't change"
    } else if not fits {
      "which wouldn't fit"
    } else {
      continue
    }

    shown = sent_counts?.words() else saved.show(figure)
    fail calls.invalid(
      "{hotel.name} has already sent {shown}, {problem}. Make this change once the month is closed."
    )
  }
}
