// Ending the open month, by publishing its table or by canceling it.
import calls { Seen }
import time { YearMonth }
import server/backend { Staff, Tx }
import ../share/standings { Contest, too_few_hotels }
import ./months
import ./review { Review }
import ./state { ClosedMonth, State }

// All that closing a month makes public.
pub data Publication { month: YearMonth, contest: Contest }

// allow(mass-assignment): The contest that's sent is only compared with the real one.
export mutation close(director: Staff, edit db: State, edit tx: Tx, seen: Seen<Publication>) {
  // What's published is what the director's screen showed, for the month that it showed.
  claim if succeeds {
    (old db).open?.month == seen.value.month
      and db.closed.row(seen.value.month.first_day())?.contest == seen.value.contest
  }

  current = review_for(db, director, seen.value.month)
  Review { month, contest, .. } = current
  seen.check_unchanged(Publication { month, contest })
  if contest.entrants.size < 2 { fail calls.invalid(too_few_hotels) }
  if current.hotels.first_where(it => it.submission?.status == :waiting) is some(hotel) {
    fail calls.invalid("{hotel.name}'s figures are waiting. Approve them or send them back first.")
  }

  if contest.entrants.all(it => it.figures.is_empty()) {
    fail calls.invalid("No figures have been approved, so there's nothing to rank.")
  }

  db.closed.insert(month.first_day(), ClosedMonth { contest, closed_at: tx.now })
  end_month(edit db)
}

// For a month that was opened by mistake. Its figures are thrown away, and no rival sees them.
// allow(mass-assignment): The measures in a Review are only compared with the saved ones.
export mutation cancel(director: Staff, edit db: State, seen: Seen<Review>) {
  seen.check_unchanged(review_for(db, director, seen.value.month))
  end_month(edit db)
}

fn review_for(db: State, director: Staff, month: YearMonth) -> Review {
  review.review_of(db, director, months.open_month(db, month))
}

fn end_month(edit db: State) {
  db.open = none
  db.reports.clear()
}
