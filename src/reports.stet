// A manager's own figures for the open month.
import calls { Edit }
import time { Date, YearMonth }
import server/backend { Tx, User }
import server/private_rows { Private }
import ../share/averages { Averages }
import ../share/counts { CountsByMeasure }
import ../share/measure { Figure, Figures, Meaning, Measure }
import ./access
import ./months
import ./previous_month
import ./review
import ./state { Report, State }

pub type Note = state.Note
pub type Status = state.Status

// A figure is kept as text here, so that its field shows "38" and not "38.00". Blank means missing.
// With its `meaning`, a form goes out of date if the measure turns into something else.
// A measure that's worked out uses `top` and `bottom` in place of `typed`.
pub data Entry {
  key measure_id: Text,
  meaning: Meaning,
  typed: Text,
  top: Text = "",
  bottom: Text = "",
}

// What a manager fills in, with an entry for each measure.
pub data Sheet { entries: List<Entry>, note: Note }

// `status` is none until figures have been sent.
pub data OwnReport {
  hotel_id: Text,
  hotel_name: Text,
  month: YearMonth,
  due: Date,
  measures: List<Measure>,
  sheet: Sheet,
  status: Status?,
  reply: Text,
  previous: Map<Text, Text>,  // its figures from the previous month

  // These are that month's too, since the open month's would give away rivals' figures.
  averages: Averages,
}

// Returns none if no month is open.
export query mine(user: User, db: State) -> OwnReport? {
  // Each average is what the closed month that it names gives.
  claim if succeeds and result is some(own) {
    every id, average in own.averages { db.has_published(average, id) }
  }

  hotel_id = access.own_hotel(db, user)
  open = try db.open
  report = access.report(db, user, hotel_id)
  previous = previous_month.before(db, user, open)
  OwnReport {
    hotel_name: db.hotels.get(hotel_id)?.name else panic("own_hotel has just found it"),
    hotel_id,
    month: open.month,
    due: open.due,
    measures: db.measures,
    sheet: sheet_of(db.measures, report),
    status: report?.status,
    reply: report?.reply else "",
    previous: previous?.figures_of(hotel_id) else Map(),
    averages: previous?.averages() else Map(),
  }
}

fn sheet_of(measures: [Measure], report: Report?) -> Sheet {
  Sheet { entries: measures.map(it => entry_of(it, report)), note: report?.note else "" }
}

fn entry_of(chosen: Measure, report: Report?) -> Entry {
  blank = Entry { measure_id: chosen.id, meaning: chosen.definition.meaning(), typed: "" }
  if report?.counts.get(chosen.id) is some(sent) {
    Entry { ..blank, top: "{sent.top}", bottom: "{sent.bottom}" }
  } else {
    Entry { ..blank, typed: as_typed(report?.figures.get(chosen.id)) }
  }
}

pub fn as_typed(figure: Figure?) -> Text { figure.map(it => measure.shortest(it)) else "" }

// `hotel_id` is the hotel that the form showed, in case its manager has been moved since.
export mutation send(
  user: User,
  edit db: State,
  edit tx: Tx,
  hotel_id: Text,
  month: YearMonth,
  change: Edit<Sheet>,
) -> Sheet {
  claim db.differs_only_in_report(old db, hotel_id)
  claim if succeeds {
    review.saved_report(db, hotel_id)?.senders.has(tx.user_id) == true
  }

  access.check_manages(db, tx, hotel_id)
  _ = months.open_month(db, month)
  saved = access.report(db, user, hotel_id)
  saved_sheet = sheet_of(db.measures, saved)

  // Either of these refuses a form whose measures have changed. site/src/figures_form.stet has the
  // whole of that rule.
  sheet = change.over(saved_sheet)
  check_entries_match(db.measures, sheet)

  (figures, sent_counts) = read_figures(db.measures, sheet)
  var report = Report {
    figures,
    counts: sent_counts,
    note: sheet.note,
    sent_by: tx.user_id,
    sent_at: tx.now,
  }

  tidied = sheet_of(db.measures, report)
  if saved is some(replaced) {
    // Sending the same figures again mustn't cost a hotel its approval.
    if tidied == saved_sheet and replaced.status is :approved { report = replaced }
    report.senders = replaced.senders
    report.senders.add(replaced.sent_by)
  }

  report.senders.add(tx.user_id)
  db.reports.put(hotel_id, Private(hotel_id, report))
  tidied
}

// `over` only compares the sheet that the form began with, so what was typed could still be for
// other measures, or in another order.
fn check_entries_match(measures: [Measure], sheet: Sheet) {
  if sheet.entries.map(it => (it.measure_id, it.meaning))
      != measures.map(it => (it.id, it.definition.meaning())) {
    fail calls.invalid("The measures have changed. Check your figures, and send them again.")
  }
}

fn read_figures(measures: [Measure], sheet: Sheet) -> (Figures, CountsByMeasure) {
  require sheet.entries.size == measures.size

  var figures: Figures = Map(), sent_counts: CountsByMeasure = Map()
  for i, entry in sheet.entries {
    definition = measures[i].definition
    if definition.ratio is some(ratio) {
      if entry.top.is_blank() and entry.bottom.is_blank() { continue }
      (sent, figure) = counts.read(definition, ratio, entry.top, entry.bottom) catch refusal {
        fail calls.invalid(refusal.message, field: "entries[{i}].{refusal.side.name}")
      }

      sent_counts[entry.measure_id] = sent
      figures[entry.measure_id] = figure
    } else if not entry.typed.is_blank() {
      figures[entry.measure_id] = definition.read(entry.typed)
        else fail calls.invalid(definition.refusal(entry.typed), field: "entries[{i}].typed")
    }
  }

  if figures.is_empty() { fail calls.invalid("Enter at least one figure.") }
  (figures, sent_counts)
}
