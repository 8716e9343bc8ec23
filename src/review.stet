// The director's review of the open month.
import time { Date, YearMonth }
import server/backend { Staff }
import ./state { State }

pub data Review { month: YearMonth, due: Date }

// Returns none if no month is open.
export query current(_director: Staff, db: State) -> Review? {
  open = try db.open
  Review { month: open.month, due: open.due }
}
