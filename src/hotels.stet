// The hotels in the league, which a director looks after.
import calls { Edit }
import fields
import unicode
import server/backend { Staff, Tx }
import ../share/names { Name }
import ./access
import ./state { Hotel, State }

pub data Details { name: Name, town: Name }

pub data ListedHotel { key id: Text, details: Details, is_retired: Bool }

pub Details is fields.Fields
pub ListedHotel is fields.Fields

fn details_of(hotel: Hotel) -> Details { Details { name: hotel.name, town: hotel.town } }

export query list(director: Staff, db: State) -> List<ListedHotel> {
  access.hotels(db, director).map((id, hotel) => ListedHotel {
    id,
    details: details_of(hotel),
    is_retired: hotel.is_retired,
  })
}

export mutation add(_director: Staff, edit db: State, edit tx: Tx, details: Details) -> Text {
  id = tx.new_id()
  check_name_is_free(db, id, details.name)
  db.hotels.insert(id, Hotel { name: details.name, town: details.town })
  id
}

export mutation update(
  director: Staff,
  edit db: State,
  id: Text,
  change: Edit<Details>,
) -> Details {
  saved = access.hotel(db, director, id)
  details = change.over(details_of(saved))
  check_name_is_free(db, id, details.name)
  db.hotels.put(id, Hotel { ..saved, name: details.name, town: details.town })
  details
}

// A hotel is never deleted, since its past months still count.
export mutation set_retired(director: Staff, edit db: State, id: Text, is_retired: Bool) {
  db.hotels.put(id, Hotel { ..access.hotel(db, director, id), is_retired })
}

fn check_name_is_free(db: State, id: Str, name: Str) {
  for row in db.hotels.all() {
    if row.key() != id and unicode.name_key(row.value().name) == unicode.name_key(name) {
      fail calls.invalid("Another hotel already has that name.", field: "name")
    }
  }
}
