// The director's review of the open month.
import calls { Seen }
import time { Date, YearMonth }
import server/backend { Staff, Tx, User }
import server/private_rows { Private }
import ../share/averages { Averages }
import ../share/counts { CountsByMeasure }
import ../share/measure { Figures, Measure }
import ../share/standings { Contest, Entrant }
import ./access
import ./account
import ./months
import ./previous_month
import ./reports { Status }
import ./roles { Role }
import ./state { Hotel, OpenMonth, Report, State }

pub type Reason = Text
  where not it.is_blank() and it.char_count() <= 500,
    "Say what needs fixing, in up to 500 characters."

// All that a decision on a hotel's figures depends on. That includes whose they are and what they
// measure, since 80 stops being a good figure if Occupancy becomes Empty rooms.
pub data Submission {
  hotel_id: Text,
  hotel_name: Text,
  is_retired: Bool,
  month: YearMonth,
  measures: List<Measure>,
  figures: Figures,
  counts: CountsByMeasure,
  note: Text,
  sent_at: Moment,
  status: Status,
  reply: Text,
}

// `previous` has its figures from the previous month, which make a slip easier to spot.
pub data HotelInReview {
  key id: Text,
  name: Text,
  sender: Text?,
  submission: Submission?,
  previous: Map<Text, Text>,
}

pub data Review {
  month: YearMonth,
  due: Date,
  measures: List<Measure>,
  hotels: List<HotelInReview>,
  contest: Contest,    // as it would be published now
  averages: Averages,  // the open month's where it has one, or else the previous month's
}

// Returns none if no month is open.
export query current(director: Staff, db: State) -> Review? { review_of(db, director, try db.open) }

pub fn review_of(db: State, director: Staff, open: OpenMonth) -> Review {
  // No competing hotel's report is left off the desk, or shown with another status.
  claim if succeeds and is_director(director) {
    every id, hotel in db.hotels.all().to_map() {
      hotel.is_retired
        or result.hotels.any(
          it => it.id == id and it.submission?.status == saved_report(db, id)?.status
        )
    }
  }

  // An average is what the approved figures of the month that it names give. That's the open month
  // for each measure that has any.
  claim if succeeds and is_director(director) { db.has_approved(result.contest) }
  claim if succeeds {
    every id, average in result.averages {
      if average.month == open.month {
        average.is_from(result.contest, id)
      } else {
        db.has_published(average, id)
      }
    }
  }

  claim if succeeds {
    every chosen in db.measures {
      averages.reporters(result.contest, chosen.id) == 0
        or result.averages.get(chosen.id)?.month == open.month
    }
  }

  previous = previous_month.before(db, User.of_staff(director), open)
  hotels = access.competing_hotels(db, director).map((id, hotel) => {
    report = access.report(db, User.of_staff(director), id)
    HotelInReview {
      id,
      name: hotel.name,
      sender: report.map(it => account.name_of(db, it.sent_by)),
      submission: report.map(it => submission_of(it, id, hotel, open.month, db.measures)),
      previous: previous?.figures_of(id) else Map(),
    }
  })

  contest = approved_contest(db, director)
  previous_averages = previous?.averages() else Map()
  prove every id, average in previous_averages {
    average.month != open.month and db.has_published(average, id)
  }

  Review {
    month: open.month,
    due: open.due,
    measures: db.measures,
    hotels,
    contest,
    averages: averages.freshest(averages.of_month(open.month, contest), previous_averages),
  }
}

fn submission_of(
  report: Report,
  hotel_id: Str,
  hotel: Hotel,
  month: YearMonth,
  measures: [Measure],
) -> Submission {
  Report { figures, counts, note, sent_at, status, reply, .. } = report
  Submission {
    hotel_id,
    hotel_name: hotel.name,
    is_retired: hotel.is_retired,
    month,
    measures,
    figures,
    counts,
    note,
    sent_at,
    status,
    reply,
  }
}

fn approved_contest(db: State, director: Staff) -> Contest {
  claim if is_director(director) { db.has_approved(result) }

  hotels = access.competing_hotels(db, director)
  entrants = hotels.map((id, hotel) => approved_entrant(db, director, id, hotel))

  // The entrants are just the competing hotels, and a Map has no key twice.
  prove every id, hotel in hotels { db.hotels.row(id) == hotel and not hotel.is_retired }
  prove every id: Text {
    if db.hotels.row(id)?.is_retired == false { hotels.has(id) }
  }

  prove entrants.map(it => it.id) == hotels.keys()
  prove every i in 0..entrants.size {
    every j in 0..i { entrants[i].id != entrants[j].id }
  }

  prove every id, _ in hotels { entrants.any(it => it.id == id) }
  prove if is_director(director) {
    every entrant in entrants { db.is_approved_entrant(entrant) }
  }

  Contest { measures: db.measures, entrants }
}

spec fn is_director(director: Staff) -> Bool { User.of_staff(director).role >= Role.director.rank }

fn approved_entrant(db: State, director: Staff, id: Str, hotel: Hotel) -> Entrant {
  claim if is_director(director) {
    every chosen in db.measures {
      result.figures.get(chosen.id) == db.approved_figure(id, chosen.id)
        and result.counts.get(chosen.id) == db.approved_counts(id, chosen.id)
    }
  }

  claim every measure_id, _ in result.figures { db.measures.any(it => it.id == measure_id) }
  claim every measure_id, _ in result.counts { db.measures.any(it => it.id == measure_id) }

  var entrant = Entrant { id, name: hotel.name, town: hotel.town, figures: Map() }
  if access.report(db, User.of_staff(director), id) is some(report) and report.status is :approved {
    entrant.figures = only_for(db.measures, report.figures)
    entrant.counts = only_for(db.measures, report.counts)
  }

  entrant
}

// Leaves out what was sent for a measure that has since been removed.
fn only_for<T: Copy + Equal>(measures: [Measure], sent: Map<Text, T>) -> Map<Text, T> {
  claim every chosen in measures { result.get(chosen.id) == sent.get(chosen.id) }
  claim every id, _ in result { measures.any(it => it.id == id) }

  var kept = Map<Text, T>()
  for chosen in measures { kept[chosen.id] = sent.get(chosen.id) else continue }
  kept
}

// allow(mass-assignment): The measures in a Submission are only compared with the saved ones.
export mutation approve(director: Staff, edit db: State, edit tx: Tx, seen: Seen<Submission>) {
  // Nothing is approved but the report that the director saw, as they saw it.
  claim if succeeds { is_current(seen.value, old db) }
  claim db.differs_only_in_report(old db, seen.value.hotel_id)
  claim if succeeds { saved_report(db, seen.value.hotel_id)?.status == :approved }

  report = report_as_seen(db, director, seen)
  access.check_may_approve(tx, report)
  hotel_id = seen.value.hotel_id
  db.reports.put(hotel_id, Private(hotel_id, Report { ..report, status: :approved, reply: "" }))
}

// allow(mass-assignment): The measures in a Submission are only compared with the saved ones.
export mutation send_back(director: Staff, edit db: State, seen: Seen<Submission>, reason: Reason) {
  claim if succeeds { is_current(seen.value, old db) }
  claim db.differs_only_in_report(old db, seen.value.hotel_id)
  claim if succeeds { saved_report(db, seen.value.hotel_id)?.status == :sent_back }

  report = report_as_seen(db, director, seen)
  hotel_id = seen.value.hotel_id
  db.reports.put(hotel_id, Private(hotel_id, Report {
    ..report,
    status: :sent_back,
    reply: reason,
  }))
}

// Puts each approved report that has a figure for this measure back in review. That includes a
// retired hotel's, since one that's brought back has its figures again.
pub fn end_approvals_of(edit db: State, director: Staff, measure_id: Str) {
  claim if is_director(director) {
    every id: Text { db.approved_figure(id, measure_id) is none }
  }

  claim only_reopens_reports(old db, db)

  hotel_ids = db.reports.all().keys()
  for done, hotel_id in hotel_ids {
    invariant only_reopens_reports(old db, db)
    invariant if is_director(director) {
      every id in hotel_ids[..done] { db.approved_figure(id, measure_id) is none }
    }

    if db.open is none { panic("a report has outlasted its month") }
    report = access.report(db, User.of_staff(director), hotel_id)
      else panic("a director can read every report")
    if report.status is :approved and report.figures.has(measure_id) {
      db.reports.put(hotel_id, Private(hotel_id, Report { ..report, status: :waiting }))
    }
  }
}

spec fn only_reopens_reports(before: State, after: State) -> Bool {
  identical(after, State { ..before, reports: after.reports }) and every id: Text {
    identical(after.reports.row(id), before.reports.row(id))
      or (before.open is not none
        and saved_report(before, id) is some(report)
        and identical(saved_report(after, id), some(Report { ..report, status: :waiting })))
  }
}

fn report_as_seen(db: State, director: Staff, seen: Seen<Submission>) -> Report {
  Submission { hotel_id, month, .. } = seen.value
  _ = months.open_month(db, month)
  report = access.report(db, User.of_staff(director), hotel_id)
    else fail calls.not_found("That hotel hasn't sent any figures.")
  hotel = access.hotel(db, director, hotel_id)
  seen.check_unchanged(submission_of(report, hotel_id, hotel, month, db.measures))
  report
}

// This doesn't call `submission_of`, or what that left out would be left out of the claims too.
spec fn is_current(shown: Submission, db: State) -> Bool {
  hotel = db.hotels.row(shown.hotel_id) else return false
  report = saved_report(db, shown.hotel_id) else return false
  db.open?.month == shown.month
    and db.measures == shown.measures
    and hotel.name == shown.hotel_name
    and hotel.is_retired == shown.is_retired
    and report.figures == shown.figures
    and report.counts == shown.counts
    and report.note == shown.note
    and report.status == shown.status
}

pub spec fn saved_report(db: State, hotel_id: Str) -> Report? {
  stored = try db.reports.row(hotel_id)
  stored.read(private_rows.read_as(hotel_id))
}
