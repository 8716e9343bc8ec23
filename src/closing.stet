// Ending the open month, by publishing its table or by canceling it.
import calls { Seen }
import server/backend { Staff, Tx }
import ./months
import ./review { Review }
import ./state { ClosedMonth, State }

// allow(mass-assignment): The measures in a Review are only compared with the saved ones.
export mutation close(director: Staff, edit db: State, edit tx: Tx, seen: Seen<Review>) {
  current = review_as_seen(db, director, seen)
  if current.hotels.first_where(it => it.submission?.status == :waiting) is some(hotel) {
    fail calls.invalid("{hotel.name}'s figures are waiting. Approve them or send them back first.")
  }

  contest = review.approved_contest(db, director)
  if contest.entrants.all(it => it.figures.is_empty()) {
    fail calls.invalid("No figures have been approved, so there's nothing to rank.")
  }

  db.closed.insert(current.month.first_day(), ClosedMonth { contest, closed_at: tx.now })
  end_month(edit db)
}

// For a month that was opened by mistake. Its figures are thrown away, and no rival sees them.
// allow(mass-assignment): The measures in a Review are only compared with the saved ones.
export mutation cancel(director: Staff, edit db: State, seen: Seen<Review>) {
  _ = review_as_seen(db, director, seen)
  end_month(edit db)
}

fn review_as_seen(db: State, director: Staff, seen: Seen<Review>) -> Review {
  current = review.review_of(db, director, months.open_month(db, seen.value.month))
  seen.check_unchanged(current)
  current
}

fn end_month(edit db: State) {
  db.open = none
  db.reports.clear()
}
