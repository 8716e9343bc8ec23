// What the server saves. Rows are held in memory, and each change is synced to a log on disk before
// the reply is sent. rules.stet says how they may change, and access.stet who may see them.
part rules

import json { Json }
import time { Date, YearMonth }
import server/members
import server/private_rows { Private }
import server/saved_state
import server/store
import ../share/averages { Average }
import ../share/counts { Counts, CountsByMeasure, figure_of }
import ../share/measure { Definition, Figure, Figures, Measure }
import ../share/names { Name }
import ../share/standings { Contest, Entrant }
import ./roles { Role }

// A retired hotel stays in the months that have closed, and takes no part in any other.
pub data Hotel { name: Name, town: Name, is_retired: Bool = false }

// The month that managers are sending figures for.
pub data OpenMonth { month: YearMonth, due: Date }

pub type Note = Text where it.char_count() <= 500, "Keep the note to 500 characters."
pub type Status = waiting | approved | sent_back

// A hotel's figures for the open month. `reply` is why the director sent them back.
pub data Report {
  figures: Figures,
  counts: CountsByMeasure = Map(),
  note: Note,
  sent_by: Text,
  sent_at: Moment,
  status: Status = :waiting,
  reply: Note = "",

  // Everyone who has sent any version of it. A report that's older than this field has nobody
  // here, so `sent_by` counts too.
  senders: Set<Text> = Set(),
}

// This has its own copy of the measures and the hotels' names, so later edits leave it alone.
pub data ClosedMonth { contest: Contest, closed_at: Moment }

// An invitation that ended when a director was removed. The directors are told of it until they
// invite that address again, or dismiss it.
pub data Withdrawn { name: Name, email: Text, job_title: Text }

// A director may see all of one.
pub Withdrawn is Json

pub type State {
  pub names: store.Table<Text, Name> = store.Table(),     // by user id
  pub hotels: store.Table<Text, Hotel> = store.Table(),   // by id
  pub postings: store.Table<Text, Text> = store.Table(),  // each manager's hotel, by user id
  pub measures: List<Measure> = [],                       // in the order that they're shown
  pub open: OpenMonth? = none,
  pub reports: store.Table<Text, Private<Report>> = store.Table(),  // by hotel id
  pub closed: store.Table<Date, ClosedMonth> = store.Table(),       // by the month's first day

  // The director who sent the latest link, by the id of someone who hasn't accepted yet. An
  // invitation that's older than this table has no row.
  pub inviters: store.Table<Text, Text> = store.Table(),
  pub withdrawn: store.Table<Text, Withdrawn> = store.Table(),  // by address, in lower case
}

pub State is store.Tables

// Returns the id of the hotel that this person manages, if it's still in the league.
pub fn State.hotel_of(self, user_id: Str) -> Text? {
  // The rules and the code both call this, so only this claim would notice a mistake in it.
  claim if result is some(id) {
    @postings.row(user_id) == id and @hotels.row(id)?.is_retired == false
  }

  id = try @postings.get(user_id)
  if @hotels.get(id)?.is_retired == false { id } else { none }
}

// A change that keeps to this can't have copied a report to where a rival could see it.
pub spec fn State.differs_only_in_report(self, before: State, hotel_id: Str) -> Bool {
  identical(self, State { ..before, reports: @reports })
    and @reports.differs_only_at(before.reports, hotel_id)
}

// Whether the month that this average names is closed, and its figures for that measure give it.
pub spec fn State.has_published(self, average: Average, measure_id: Str) -> Bool {
  @closed.row(average.month.first_day()) is some(closed)
    and average.is_from(closed.contest, measure_id)
}

pub const database = saved_state.Database<State>.new()

// Users sign in with an email address that they've shown is theirs. Their session is in a cookie.
pub const store_options: saved_state.Options = saved_state.Options {
  members: members.Options {
    token_transport: :cookie,
    names: :confirmed_emails,
    // So that a director who leaves can be removed by another.
    top_role: Role.director.rank,
  },
}
