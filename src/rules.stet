// The rules that every change has to follow, whichever mutation makes it. If one is broken, nothing
// is saved. Each `proved require` also shows that no mutation ever breaks that rule.
part of state

pub State is saved_state.Stored {
  keeps_members = true
  keeps_jobs = true
  staff_role = Role.director.rank  // The lowest rank for an export that takes `Staff`.

  fn rules(before: State, after: State, edit tx: saved_state.Tx) {
    // A new table won't compile until it's listed here.
    State {
      names,
      hotels: _,
      postings: _,
      measures: _,
      open,
      reports,
      closed,
      inviters,
      withdrawn: _,
    } = after

    only_own_name = names.all_changes(before.names, (user_id, _, _) => user_id == tx.user_id)
    tx.guard_rule("only a director sets someone else's name", only_own_name or is_director(tx))

    nobody_is_replaced = names.all_changes(before.names, (user_id, old_name, new_name) => {
      user_id == tx.user_id or old_name is none or new_name is none
    })

    tx.guard_rule("once someone has a name, only they change it", nobody_is_replaced)

    // The rules can't see which accounts have changed, so this looks at every invitation.
    are_backed = inviters.all().values().all(id => is_enabled_director(tx.members.get(id)))
    tx.guard_rule("an invitation lasts only while its sender is an enabled director", are_backed)

    may_set_up = is_director(tx) or has_same_setup(before, after)
    kept_setup = tx.keeps_rule("only a director sets up the league", may_set_up)
    proved require kept_setup

    may_open = is_director(tx) or open == before.open
    kept_calendar = tx.keeps_rule("only a director opens or closes a month", may_open)
    proved require kept_calendar

    kept_figures = tx.keeps_rule(
      "only a hotel's own manager enters its figures",
      only_own_figures(before, after, tx),
    )
    proved require kept_figures

    kept_senders =
      tx.keeps_rule("a report remembers everyone who has sent it", senders_are_kept(before, after))
    proved require kept_senders

    kept_approvals = tx.keeps_rule(
      "figures and their note are approved as they were sent, by a director who didn't send them",
      only_fair_approvals(before, after, tx),
    )
    proved require kept_approvals

    kept_meanings = tx.keeps_rule(
      "a figure stays approved only while its measure means the same",
      approvals_keep_their_meaning(before, after),
    )
    proved require kept_meanings

    tx.guard_rule(
      "a worked-out figure is just what its counts give",
      reports_follow_their_counts(before, after),
    )

    kept_decisions =
      tx.keeps_rule("only a director decides on figures", only_directors_decide(before, after, tx))
    proved require kept_decisions

    is_filed = reports.all_changes(
      before.reports,
      (hotel_id, _, row) => row is none or row?.owner == hotel_id,
    )
    kept_filing = tx.keeps_rule("a report is filed under its own hotel", is_filed)
    proved require kept_filing

    kept_month = tx.keeps_rule(
      "a report lasts just as long as its month is open",
      reports_stay_in_month(before, after),
    )
    proved require kept_month

    is_untouched = closed.all_old_rows(before.closed, _ => false)
    kept_history = tx.keeps_rule("a closed month never changes", is_untouched)
    proved require kept_history

    kept_publishing = tx.keeps_rule(
      "a month is published only when a director closes it",
      only_published_by_closing(before, after, tx),
    )
    proved require kept_publishing

    is_as_approved = closed.all_changes(before.closed, (_, _, row) => {
      row is some(month) and before.has_approved(month.contest)
    })

    kept_results = tx.keeps_rule(
      "a month closes with exactly the figures and counts that were approved",
      is_as_approved,
    )
    proved require kept_results

    kept_review = tx.keeps_rule(
      "a month isn't closed while a competing hotel's figures are in review",
      nobody_is_left_waiting(before, after),
    )
    proved require kept_review

    is_contested = closed.all_changes(before.closed, (_, _, row) => {
      row is some(month) and month.contest.entrants.size >= 2
    })

    kept_contest = tx.keeps_rule("a month closes with at least two hotels", is_contested)
    proved require kept_contest

    // The advice relies on these two, and a closed month couldn't be mended.
    all_fit = closed.all_changes(before.closed, (_, _, row) => {
      row is some(month) and figures_fit(month.contest)
    })

    tx.guard_rule("a closed month's figures fit their measures", all_fit)

    are_distinct = closed.all_changes(before.closed, (_, _, row) => {
      row is some(month) and month.contest.has_distinct_ids()
    })

    tx.guard_rule("a closed month lists no measure or hotel twice", are_distinct)
  }
}

fn is_director(tx: saved_state.Tx) -> Bool { tx.role >= Role.director.rank }

fn is_enabled_director(account: members.Member?) -> Bool {
  account is some(member) and member.role >= Role.director.rank and not member.disabled
}

fn has_same_setup(before: State, after: State) -> Bool {
  after.hotels.all_changes(before.hotels, (_, _, _) => false)
    and after.postings.all_changes(before.postings, (_, _, _) => false)
    and after.withdrawn.all_changes(before.withdrawn, (_, _, _) => false)
    and after.measures == before.measures
}

fn only_own_figures(before: State, after: State, tx: saved_state.Tx) -> Bool {
  after.reports.all_changes(before.reports, (hotel_id, old_row, new_row) => {
    report = unsealed(new_row) else return true
    is_manager = not is_director(tx) and before.hotel_of(tx.user_id) == hotel_id
    is_as_sent(report, unsealed(old_row))
      or (is_manager and (report.sent_by == tx.user_id or is_repeat(report, unsealed(old_row))))
  })
}

fn senders_are_kept(before: State, after: State) -> Bool {
  after.reports.all_changes(before.reports, (hotel_id, old_row, new_row) => {
    stored = old_row else return true
    earlier = stored.read(private_rows.read_as(hotel_id)) else return true
    report = unsealed(new_row) else return true
    has_sent(earlier.sent_by, report) and earlier.senders.all(id => has_sent(id, report))
  })
}

fn has_sent(user_id: Str, report: Report) -> Bool {
  report.sent_by == user_id or report.senders.has(user_id)
}

fn only_fair_approvals(before: State, after: State, tx: saved_state.Tx) -> Bool {
  after.reports.all_changes(before.reports, (_, old_row, new_row) => {
    report = unsealed(new_row) else return true
    if report.status is not :approved or is_repeat(report, unsealed(old_row)) { return true }
    is_director(tx) and not has_sent(tx.user_id, report) and is_as_sent(report, unsealed(old_row))
  })
}

fn approvals_keep_their_meaning(before: State, after: State) -> Bool {
  after.measures.all(now => before.measures.all(then => {
    is_edit = now.id == then.id and not before.measures.has(now) and not after.measures.has(then)
    not is_edit
      or means_the_same(then.definition, now.definition)
      or after.reports.all().keys().all(id => after.approved_figure(id, now.id) is none)
  }))
}

// This doesn't call `Definition.meaning`, or what that left out would be left out of the rule too.
fn means_the_same(then: Definition, now: Definition) -> Bool {
  // A new field won't compile until it's listed here.
  Definition { name, unit, better, precision: _, lowest: _, highest: _, ratio } = then
  now.name == name and now.unit == unit and now.better == better and now.ratio == ratio
}

// An edit to a measure could part a figure from its counts too, so that looks at every report.
fn reports_follow_their_counts(before: State, after: State) -> Bool {
  if after.measures == before.measures {
    after.reports.all_changes(before.reports, (_, _, row) => follows_counts(row, after.measures))
  } else {
    after.reports.all().values().all(row => follows_counts(row, after.measures))
  }
}

fn follows_counts(row: Private<Report>?, measures: [Measure]) -> Bool {
  report = unsealed(row) else return true
  measures.all(it => is_backed(it.definition, report.figures.get(it.id), report.counts.get(it.id)))
}

// A typed or missing figure has no counts, and any other has counts that give it.
fn is_backed(definition: Definition, figure: Figure?, counts: Counts?) -> Bool {
  if definition.ratio is none or figure is none { return counts is none }
  counts is some(sent) and figure_of(definition, sent) == figure
}

// A manager's only effect on a decision is to put their own hotel's report back in review.
fn only_directors_decide(before: State, after: State, tx: saved_state.Tx) -> Bool {
  is_director(tx) or after.reports.all_changes(before.reports, (hotel_id, old_row, new_row) => {
    report = unsealed(new_row) else return false
    is_reopened = report.status is :waiting and report.reply == ""
    before.hotel_of(tx.user_id) == hotel_id
      and (is_reopened or is_repeat(report, unsealed(old_row)))
  })
}

// Reports are kept by hotel alone, so none may outlast its month.
fn reports_stay_in_month(before: State, after: State) -> Bool {
  if before.open is none {
    after.reports.all_changes(before.reports, (_, _, _) => false)
  } else if after.open?.month == before.open?.month {
    after.reports.all_changes(before.reports, (_, _, row) => row is not none)
  } else {
    after.reports.size() == 0
  }
}

fn only_published_by_closing(before: State, after: State, tx: saved_state.Tx) -> Bool {
  after.closed.all_changes(before.closed, (day, _, _) => {
    ended = before.open else return false
    is_director(tx) and after.open is none and ended.month.first_day() == day
  })
}

// Or a hotel would rank last, for good, because nobody had looked at what it sent.
fn nobody_is_left_waiting(before: State, after: State) -> Bool {
  after.closed.all_changes(before.closed, (_, _, _) => {
    before.hotels.all().to_map().all((id, hotel) => hotel.is_retired or not before.is_waiting(id))
  })
}

fn State.is_waiting(self, hotel_id: Str) -> Bool {
  stored = @reports.get(hotel_id) else return false
  stored.read(private_rows.read_as(hotel_id))?.status == :waiting
}

fn figures_fit(contest: Contest) -> Bool {
  contest.measures.all(chosen => contest.entrants.all(hotel => {
    (definition, figure) = (chosen.definition, hotel.figure(chosen))
    if figure is some(reported) and not definition.fits_stated_range(reported) { return false }
    is_backed(definition, figure, hotel.counts.get(chosen.id))
  }))
}

// Only the rules use this. Everything else reads a report through access.stet.
fn unsealed(row: Private<Report>?) -> Report? {
  stored = try row
  stored.read(private_rows.read_as(stored.owner))
}

// Only the director's decision may differ, so this also covers any field that's added later.
fn is_as_sent(report: Report, earlier: Report?) -> Bool {
  earlier is some(sent) and report == Report { ..sent, status: report.status, reply: report.reply }
}

// Sending approved figures again leaves them and the decision alone, and only adds a sender.
fn is_repeat(report: Report, earlier: Report?) -> Bool {
  earlier is some(sent) and report == Report { ..sent, senders: report.senders }
}

// Whether this has the league's measures, each competing hotel once, and just their approved
// figures and counts.
pub fn State.has_approved(self, contest: Contest) -> Bool {
  Contest { measures, entrants } = contest
  measures == @measures
    and entrants.all(entrant => @is_approved_entrant(entrant))
    and @hotels.all()
      .to_map()
      .all((id, hotel) => hotel.is_retired or entrants.any(it => it.id == id))
    and every i in 0..entrants.size {
      every j in 0..i { entrants[i].id != entrants[j].id }
    }
}

pub fn State.is_approved_entrant(self, entrant: Entrant) -> Bool {
  // A new field won't compile until it's listed here, since closing would publish it.
  Entrant { id, name, town, figures, counts } = entrant
  hotel = @hotels.get(id) else return false
  not hotel.is_retired
    and name == hotel.name
    and town == hotel.town
    and @measures.all(it => figures.get(it.id) == @approved_figure(id, it.id))
    and figures.all((measure_id, _) => @measures.any(it => it.id == measure_id))
    and @measures.all(it => counts.get(it.id) == @approved_counts(id, it.id))
    and counts.all((measure_id, _) => @measures.any(it => it.id == measure_id))
}

// Other files' claims use these two and the two above. Their code can't, by the claim in main.stet.
pub fn State.approved_figure(self, hotel_id: Str, measure_id: Str) -> Figure? {
  stored = try @reports.get(hotel_id)
  report = try stored.read(private_rows.read_as(hotel_id))
  if report.status is :approved { report.figures.get(measure_id) } else { none }
}

pub fn State.approved_counts(self, hotel_id: Str, measure_id: Str) -> Counts? {
  stored = try @reports.get(hotel_id)
  report = try stored.read(private_rows.read_as(hotel_id))
  if report.status is :approved { report.counts.get(measure_id) } else { none }
}
