// Drawn runs of calls, in which the league changes under an open month, against a plain model.
import calls { Edit, Seen }
import server/scenarios
import ../share/averages { Averages }
import ../share/measure { Definition, Figure, Measure, Ratio }
import ../share/suggestions {
  complaints, guest_rating, occupancy, typed_complaints, typed_occupancy,
}
import ./closing
import ./hotels
import ./main { play }
import ./measures
import ./people { Job }
import ./reports { Status }
import ./review
import ./scenes { Answer, League, Manager, february, open_league }
import ./scorecards
import ./tables

type Slot = Int where 0 <= it <= 2

// As counts, a mark is `top` over `per` times the multiplier. The last two are only sent that way.
table Mark  | figure: Figure? | top: Int | per: Int {
  blank     | none            | 0        | 0
  whole     | 2               | 2        | 1
  fraction  | 2.5             | 5        | 2
  large     | 9               | 9        | 1
  doubled   | 2               | 4        | 2
  just_over | 5               | 251      | 50
}

type Alteration = rename | reverse | coarsen | lower_top | widen | switch | rescale | rename_count

type Step =
  | send(hotel: Slot, marks: [Mark; 3], is_approved: Bool)
  | send_back(hotel: Slot)
  | retire_or_bring_back(hotel: Slot)
  | alter(column: Slot, how: Alteration)
  | move_last(column: Slot)
  | replace(column: Slot)

// `marks` are in the order of the measures.
data Row {
  marks: List<Mark> = [:blank, :blank, :blank],
  status: Status? = none,
  is_retired: Bool = false,
}

fn fits(mark: Mark, definition: Definition) -> Bool {
  match mark {
    :blank | :whole | :doubled => true
    :fraction => definition.precision is not :whole or definition.ratio is not none
    :large | :just_over => definition.highest >= 9
  }
}

fn as_sent(mark: Mark, definition: Definition) -> Mark {
  if definition.ratio is none and mark is :doubled | :just_over { :whole } else { mark }
}

fn counts_for(mark: Mark, definition: Definition) -> (Int, Int)? {
  if mark is :blank { return none }
  (mark.top, mark.per * (try definition.ratio).multiplier.factor)
}

fn answer_for(mark: Mark, definition: Definition) -> Answer {
  (top, bottom) = counts_for(mark, definition) else return :typed(mark.figure)
  :counted(top, bottom)
}

fn published(mark: Mark, definition: Definition) -> (Figure?, (Int, Int)?) {
  is_rounded_up = mark is :fraction and definition.precision is :whole
  (if is_rounded_up { some(3) } else { mark.figure }, counts_for(mark, definition))
}

// The right average is found by trying each figure, and taking the higher of two that are as near.
fn expect_averages(averages: Averages, rows: [Row], columns: [Measure]) {
  for at, chosen in columns {
    figures = rows
      .filter(it => it.status == :approved and not it.is_retired)
      .filter_map(it => published(it.marks[at], chosen.definition).0?.units)
    candidates = List.filled_by(100, i => i * chosen.definition.precision.step)
    nearest = candidates.min_by(it => ((it * figures.size - figures.sum()).abs(), -it))
    average = averages.get(chosen.id)
    expect (average?.hotel_count else 0) == figures.size
    expect average?.figure.units == if figures.is_empty() { none } else { nearest }
  }
}

fn altered(saved: Definition, how: Alteration, new_name: Str) -> Definition {
  match how {
    :rename => Definition { ..saved, name: new_name }
    :reverse => Definition {
      ..saved,
      better: if saved.better is :lower { :higher } else { :lower },
    }
    :coarsen => Definition { ..saved, precision: :whole }
    :lower_top => Definition { ..saved, highest: 5 }
    :widen => Definition { ..saved, precision: :tenths, highest: 10 }
    :switch => Definition {
      ..saved,
      ratio: if saved.ratio is none { occupancy.ratio } else { none },
    }
    :rescale => Definition {
      ..saved,
      ratio: saved.ratio.map(it => Ratio {
        ..it,
        multiplier: if it.multiplier is :one { :thousand } else { :one },
      }),
    }
    :rename_count => Definition {
      ..saved,
      ratio: saved.ratio.map(it => Ratio { ..it, top: new_name }),
    }
  }
}

fn take_step(league: League, edit rows: List<Row>, step: Step, new_name: Str) {
  (director, managers, columns) = (league.director, league.managers, league.desk().measures)
  match step {
    :send(hotel, drawn, is_approved) => {
      if rows[hotel].is_retired { return }
      marks = List.filled_by(3, i => as_sent(drawn[i], columns[i].definition))
      answers = List.filled_by(3, i => answer_for(marks[i], columns[i].definition))
      is_valid = marks.any(it => it is not :blank)
        and [0, 1, 2].all(i => fits(marks[i], columns[i].definition))
      if not is_valid {
        expect managers[hotel].answer(answers) fails e and e.kind is :invalid
        return
      }

      managers[hotel].answer(answers)
      if rows[hotel].status != :approved or rows[hotel].marks != marks {
        rows[hotel] = Row { marks, status: :waiting }
      }

      if is_approved {
        director.send(league.approving(managers[hotel]))
        rows[hotel].status = :approved
      }
    }
    :send_back(hotel) => {
      if rows[hotel].is_retired or rows[hotel].status is none { return }
      director.send(Server.review.send_back(league.submission(managers[hotel]), "No"))
      rows[hotel].status = :sent_back
    }
    :retire_or_bring_back(hotel) => {
      rows[hotel].is_retired = not rows[hotel].is_retired
      director.send(Server.hotels.set_retired(managers[hotel].hotel_id, rows[hotel].is_retired))
    }
    :alter(column, how) => {
      saved = columns[column].definition
      definition = altered(saved, how, new_name)
      is_counted = saved.ratio is not none
      is_reworked = how is :switch
        or (is_counted and (how is :rescale or definition.precision != saved.precision))
      if (is_reworked and rows.any(it => it.marks[column] is not :blank))
          or not rows.all(it => fits(it.marks[column], definition)) {
        expect league.redefine(definition, at: column) fails e and e.kind is :invalid
        return
      }

      league.redefine(definition, at: column)
      for edit row in rows {
        if (how is :rename | :reverse or (how is :rename_count and is_counted))
            and row.status == :approved
            and row.marks[column] is not :blank {
          row.status = :waiting
        }
      }
    }
    :move_last(column) => {
      director.send(Server.measures.move(columns[column].id, none))
      for edit row in rows {
        moved = row.marks.remove(column)
        row.marks.push(moved)
      }
    }
    :replace(column) => {
      league.remove_measure(column)
      _ = director.send(Server.measures.add(columns[column].definition))
      for edit row in rows {
        _ = row.marks.remove(column)
        row.marks.push(:blank)
      }
    }
  }
}

test "whatever happens while a month is open, it closes with just the approved figures and counts" (
  steps: [Step; 20],
) with scenarios {
  set_time_limit(5m)
  play(() => {
    league =
      open_league(measures: [typed_occupancy, guest_rating, each(typed_complaints, complaints)])
    var rows = List.filled(3, Row {})
    for i, step in steps {
      take_step(league, edit rows, step, "Measure {i}")
      desk = league.desk()
      expect desk.hotels.map(it => it.submission?.status)
        == rows.filter(it => not it.is_retired).map(it => it.status)
      expect_averages(desk.averages, rows, desk.measures)
    }

    while rows.count(it => not it.is_retired) < 2 {
      expect league.close() fails e and e.message.starts_with("A month needs two competing hotels")
      retired = rows.find_where(it => it.is_retired) else panic("there are three hotels")
      take_step(league, edit rows, :retire_or_bring_back(retired), "")
    }

    columns = league.desk().measures
    var expected = Map<Text, List<(Figure?, (Int, Int)?)>>()
    for i, manager in league.managers {
      Row { marks, status, is_retired } = rows[i]
      if is_retired { continue }
      if status == :waiting { league.director.send(league.approving(manager)) }
      expected[manager.hotel_id] = List.filled_by(
        3,
        at => published(
          if status == :sent_back { :blank } else { marks[at] },
          columns[at].definition,
        ),
      )
    }

    if expected.all((_, figures) => figures.all(it => it.0 is none)) {
      expect league.close() fails e and e.message.starts_with("No figures have been approved")
      return
    }

    league.close()
    table = league.director.send(Server.tables.of_month(february)) else panic("it didn't close")
    expect Map.of(table.standings, row => (copy row.id, row.scores.map(it => it.figure)))
      == Map.of(expected.keys(), id => (copy id, expected[id].map(it => it.0)))
    for id, results in expected {
      hotel = league.director.send(Server.scorecards.of_hotel(id, february))?.contest.entrant(id)
      expect columns.map(
        chosen => hotel?.counts.get(chosen.id).map(it => (Int(it.top), Int(it.bottom)))
      ) == results.map(it => it.1)
    }
  })
}

// ## Who may approve

type Act = send_low | send_high | approve | send_back

data Turn { person: Slot, is_abbey: Bool, act: Act }

// Each person is given whichever job their turn needs.
fn appointed(league: League, person: Slot, job: Job) -> Manager {
  chosen = league.managers[person]
  listed = league.director.send(Server.people.list()).first_where(it => it.id == chosen.id)
  was = listed?.job else panic("nobody leaves")
  _ = league.director.send(Server.people.set_job(chosen.id, Edit.of(was, job)))
  chosen
}

// `sent` has who has sent which hotel's report this month.
fn take_turn(league: League, edit sent: Set<(Slot, Bool)>, turn: Turn) {
  Turn { person, is_abbey, act } = turn
  hotel = if is_abbey { league.ann } else { league.bo }
  if act is :send_low | :send_high {
    sender = appointed(league, person, Job { hotel_id: hotel.hotel_id })
    sender.send([if act is :send_low { 80 } else { 81 }])
    sent.add((person, is_abbey))
    return
  }

  if not sent.any(it => it.1 == is_abbey) { return }
  decider = appointed(league, person, Job { role: :director }).client
  if act is :send_back {
    decider.send(Server.review.send_back(league.submission(hotel), "No"))
  } else if sent.has((person, is_abbey)) {
    expect decider.send(league.approving(hotel)) fails e and e.kind is :forbidden
  } else {
    decider.send(league.approving(hotel))
  }
}

test "an approval is refused just if that director has sent the hotel's report this month" (
  months: [[Turn; 10]; 2],
) with scenarios {
  set_time_limit(5m)
  play(() => {
    league = open_league()
    for turns in months {
      var sent = Set<(Slot, Bool)>()
      for turn in turns { take_turn(league, edit sent, turn) }
      for person in 0..3 {
        for is_abbey in [true, false] {
          take_turn(league, edit sent, Turn { person, is_abbey, act: :approve })
        }
      }

      league.director.send(Server.closing.cancel(Seen.of(league.desk())))
      league.open(february)
    }
  })
}
