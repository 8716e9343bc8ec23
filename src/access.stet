// Who may see and do what. Queries and mutations get their rows from these functions, and don't
// test the user themselves.
import calls
import server/backend { Staff }
import ./state { Hotel, State }

pub fn hotels(db: State, _director: Staff) -> Map<Text, Hotel> { db.hotels.all().to_map() }

pub fn hotel(db: State, _director: Staff, id: Str) -> Hotel {
  db.hotels.get(id) else fail calls.not_found("There's no such hotel.")
}

pub fn competing_hotels(db: State, director: Staff) -> Map<Text, Hotel> {
  var competing = hotels(db, director)
  competing.retain((_, it) => not it.is_retired)
  competing
}
