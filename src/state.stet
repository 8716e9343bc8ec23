// What the server saves, and the rules that it follows. Rows are held in memory, and each change is
// synced to a log on disk before the reply is sent.
import time { Date, YearMonth }
import server/members
import server/private_rows { Private }
import server/saved_state
import server/store
import ../share/measure { Figures, Measure }
import ../share/names { Name }
import ../share/standings { Contest }
import ./roles { Role }

// A retired hotel stays in the months that have closed, and takes no part in any other.
pub data Hotel { name: Name, town: Name, is_retired: Bool = false }

// The month that managers are sending figures for.
pub data OpenMonth { month: YearMonth, due: Date }

pub type Note = Text where it.char_count() <= 500, "Keep the note to 500 characters."
pub type Status = waiting | approved | sent_back

// A hotel's figures for the open month. `reply` is why the director sent them back.
pub data Report {
  figures: Figures,
  note: Note,
  sent_by: Text,
  sent_at: Moment,
  status: Status = :waiting,
  reply: Note = "",
}

// This has its own copy of the measures and the hotels' names, so later edits leave it alone.
pub data ClosedMonth { contest: Contest, closed_at: Moment }

pub type State {
  pub names: store.Table<Text, Name> = store.Table(),     // by user id
  pub hotels: store.Table<Text, Hotel> = store.Table(),   // by id
  pub postings: store.Table<Text, Text> = store.Table(),  // each manager's hotel, by user id
  pub measures: List<Measure> = [],                       // in the order that they're shown
  pub open: OpenMonth? = none,
  pub reports: store.Table<Text, Private<Report>> = store.Table(),  // by hotel id
  pub closed: store.Table<Date, ClosedMonth> = store.Table(),       // by the month's first day
}

pub State is store.Tables

// Returns the id of the hotel that this person manages, if it's still in the league.
pub fn State.hotel_of(self, user_id: Str) -> Text? {
  // The rules and the code both call this, so only this claim would notice a mistake in it.
  claim if result is some(id) {
    @postings.row(user_id) == id and @hotels.row(id)?.is_retired == false
  }

  id = try @postings.get(user_id)
  if @hotels.get(id)?.is_retired == false { id } else { none }
}

pub const database = saved_state.Database<State>.new()

// Users sign in with an email address that they've shown is theirs. Their session is in a cookie.
pub const store_options: saved_state.Options = saved_state.Options {
  members: members.Options {
    token_transport: :cookie,
    names: :confirmed_emails,
    // So that a director who leaves can be removed by another.
    top_role: Role.director.rank,
  },
}

pub State is saved_state.Stored {
  keeps_members = true
  keeps_jobs = true
  staff_role = Role.director.rank  // The lowest rank for an export that takes `Staff`.

  // This runs after every change, whichever mutation made it. If a rule is broken, nothing is
  // saved.
  fn rules(before: State, after: State, edit tx: saved_state.Tx) {
    // A new table won't compile until it's listed here.
    State { names, hotels, postings, measures, open, reports, closed } = after
    is_director = tx.role >= Role.director.rank

    // The first director's name is saved as their account is made, before they have a role.
    only_own_name = names.all_changes(before.names, (user_id, _, _) => user_id == tx.user_id)
    tx.guard_rule("only a director sets someone else's name", only_own_name or is_director)

    has_same_setup = hotels.all_changes(before.hotels, (_, _, _) => false)
      and postings.all_changes(before.postings, (_, _, _) => false)
      and measures == before.measures
    kept_setup = tx.keeps_rule("only a director sets up the league", is_director or has_same_setup)
    proved require kept_setup

    kept_calendar =
      tx.keeps_rule("only a director opens or closes a month", is_director or open == before.open)
    proved require kept_calendar

    only_own_figures = reports.all_changes(before.reports, (hotel_id, old_row, new_row) => {
      report = unsealed(new_row) else return true
      is_manager = not is_director and before.hotel_of(tx.user_id) == hotel_id
      is_as_sent(report, unsealed(old_row)) or (is_manager and report.sent_by == tx.user_id)
    })

    kept_figures = tx.keeps_rule("only a hotel's own manager enters its figures", only_own_figures)
    proved require kept_figures

    only_fair_approvals = reports.all_changes(before.reports, (_, old_row, new_row) => {
      report = unsealed(new_row) else return true
      report.status is not :approved
        or (is_director and report.sent_by != tx.user_id and is_as_sent(report, unsealed(old_row)))
    })

    kept_approvals = tx.keeps_rule(
      "figures are approved as they were sent, by a director who didn't send them",
      only_fair_approvals,
    )
    proved require kept_approvals

    // Reports are kept by hotel alone, so none may outlast its month.
    stays_open = open is not none and open?.month == before.open?.month
    within_month = if stays_open {
      reports.all_changes(before.reports, (_, _, row) => row is not none)
    } else if before.open is none {
      reports.all_changes(before.reports, (_, _, _) => false)
    } else {
      reports.size() == 0
    }

    kept_month = tx.keeps_rule("a report lasts just as long as its month is open", within_month)
    proved require kept_month

    kept_history =
      tx.keeps_rule("a closed month never changes", closed.all_old_rows(before.closed, _ => false))
    proved require kept_history

    only_by_closing = closed.all_changes(before.closed, (day, _, _) => {
      is_director and open is none and before.open is some(ended) and ended.month.first_day() == day
    })

    kept_publishing =
      tx.keeps_rule("a month is published only when a director closes it", only_by_closing)
    proved require kept_publishing

    tx.guard_rule(
      "a month closes with exactly the figures that were approved",
      closed.all_changes(
        before.closed,
        (_, _, row) => row is some(month) and before.has_approved(month.contest),
      ),
    )
  }
}

// Only the rules use this. Everything else reads a report through access.stet.
fn unsealed(row: Private<Report>?) -> Report? {
  stored = try row
  stored.read(private_rows.read_as(stored.owner))
}

fn is_as_sent(report: Report, earlier: Report?) -> Bool {
  earlier is some(sent) and report.figures == sent.figures and report.sent_by == sent.sent_by
}

fn State.has_approved(self, contest: Contest) -> Bool {
  competing = @hotels.all().keys().filter(id => @hotels.get(id)?.is_retired == false)
  contest.measures == @measures
    and contest.entrants.map(it => it.id) == competing
    and contest.entrants.all(entrant => entrant.figures == @approved_figures(entrant.id))
}

fn State.approved_figures(self, hotel_id: Str) -> Figures {
  var report = unsealed(@reports.get(hotel_id)) else return Map()
  is_approved = report.status is :approved
  report.figures.retain((id, _) => is_approved and @measures.any(it => it.id == id))
  report.figures
}
