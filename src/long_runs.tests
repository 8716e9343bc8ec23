// Drawn runs of calls, in which the league changes under an open month, against a plain model.
import calls { Edit, Seen }
import server/scenarios
import ../share/measure { Definition, Figure }
import ./closing
import ./hotels
import ./main { play }
import ./measures
import ./people { Job }
import ./reports { Status }
import ./review
import ./scenes { League, Manager, february, league_in }
import ./tables

type Slot = Int where 0 <= it <= 2

table Mark | figure: Figure? {
  blank    | none
  whole    | 2
  fraction | 2.5
  large    | 9
}

type Alteration = rename | reverse | coarsen | lower_top | widen

type Step =
  | send(hotel: Slot, marks: [Mark; 3], is_approved: Bool)
  | send_back(hotel: Slot)
  | retire_or_bring_back(hotel: Slot)
  | alter(column: Slot, how: Alteration)
  | move_last(column: Slot)
  | replace(column: Slot)

// `marks` are in the order of the measures.
data Row {
  marks: List<Mark> = [:blank, :blank, :blank],
  status: Status? = none,
  is_retired: Bool = false,
}

fn fits(mark: Mark, definition: Definition) -> Bool {
  match mark {
    :blank | :whole => true
    :fraction => definition.precision is not :whole
    :large => definition.highest >= 9
  }
}

fn altered(saved: Definition, how: Alteration, new_name: Str) -> Definition {
  match how {
    :rename => Definition { ..saved, name: new_name }
    :reverse => Definition {
      ..saved,
      better: if saved.better is :lower { :higher } else { :lower },
    }
    :coarsen => Definition { ..saved, precision: :whole }
    :lower_top => Definition { ..saved, highest: 5 }
    :widen => Definition { ..saved, precision: :tenths, highest: 10 }
  }
}

fn managers_of(league: League) -> List<Manager> { [league.ann, league.bo, league.cy] }

fn take_step(league: League, edit rows: List<Row>, step: Step, new_name: Str) {
  (director, managers, columns) = (league.director, managers_of(league), league.desk().measures)
  match step {
    :send(hotel, marks, is_approved) => {
      if rows[hotel].is_retired { return }
      is_valid = marks.any(it => it is not :blank)
        and [0, 1, 2].all(i => fits(marks[i], columns[i].definition))
      figures = marks.map(it => it.figure)
      if not is_valid {
        expect managers[hotel].send(figures) fails e and e.kind is :invalid
        return
      }

      managers[hotel].send(figures)
      if rows[hotel].status != :approved or rows[hotel].marks != marks {
        rows[hotel] = Row { marks: marks[..], status: :waiting }
      }

      if is_approved {
        director.send(league.approving(managers[hotel]))
        rows[hotel].status = :approved
      }
    }
    :send_back(hotel) => {
      if rows[hotel].is_retired or rows[hotel].status is none { return }
      director.send(Server.review.send_back(league.submission(managers[hotel]), "No"))
      rows[hotel].status = :sent_back
    }
    :retire_or_bring_back(hotel) => {
      rows[hotel].is_retired = not rows[hotel].is_retired
      director.send(Server.hotels.set_retired(managers[hotel].hotel_id, rows[hotel].is_retired))
    }
    :alter(column, how) => {
      (id, saved) = (columns[column].id, columns[column].definition)
      definition = altered(saved, how, new_name)
      call = Server.measures.update(id, Edit.of(saved, definition))
      if not rows.all(it => fits(it.marks[column], definition)) {
        expect director.send(call) fails e and e.kind is :invalid
        return
      }

      _ = director.send(call)
      for edit row in rows {
        if how is :rename | :reverse
            and row.status == :approved
            and row.marks[column] is not :blank {
          row.status = :waiting
        }
      }
    }
    :move_last(column) => {
      director.send(Server.measures.move(columns[column].id, none))
      for edit row in rows {
        moved = row.marks.remove(column)
        row.marks.push(moved)
      }
    }
    :replace(column) => {
      director.send(Server.measures.remove(columns[column].id, Seen.of(columns[column].definition)))
      _ = director.send(Server.measures.add(columns[column].definition))
      for edit row in rows {
        _ = row.marks.remove(column)
        row.marks.push(:blank)
      }
    }
  }
}

test "whatever happens while a month is open, it closes with just the approved figures" (
  steps: [Step; 20],
) with scenarios {
  set_time_limit(5m)
  play(() => {
    league = league_in(february)
    var rows = List.filled(3, Row {})
    for i, step in steps {
      take_step(league, edit rows, step, "Measure {i}")
      expect league.desk().hotels.map(it => it.submission?.status)
        == rows.filter(it => not it.is_retired).map(it => it.status)
    }

    while rows.count(it => not it.is_retired) < 2 {
      expect league.close() fails e and e.message.starts_with("A month needs two competing hotels")
      retired = rows.find_where(it => it.is_retired) else panic("there are three hotels")
      take_step(league, edit rows, :retire_or_bring_back(retired), "")
    }

    var expected = Map<Text, List<Figure?>>()
    for i, manager in managers_of(league) {
      Row { marks, status, is_retired } = rows[i]
      if is_retired { continue }
      if status == :waiting { league.director.send(league.approving(manager)) }
      expected[manager.hotel_id] =
        marks.map(it => if status == :sent_back { none } else { it.figure })
    }

    if expected.all((_, figures) => figures.all(it => it is none)) {
      expect league.close() fails e and e.message.starts_with("No figures have been approved")
      return
    }

    league.close()
    table = league.director.send(Server.tables.of_month(february)) else panic("it didn't close")
    expect Map.of(table.standings, row => (copy row.id, row.scores.map(it => it.figure)))
      == expected
  })
}

// ## Who may approve

type Act = send_low | send_high | approve | send_back

data Turn { person: Slot, is_abbey: Bool, act: Act }

// Each person is given whichever job their turn needs.
fn appointed(league: League, person: Slot, job: Job) -> Manager {
  chosen = managers_of(league)[person]
  listed = league.director.send(Server.people.list()).first_where(it => it.id == chosen.id)
  was = listed?.job else panic("nobody leaves")
  _ = league.director.send(Server.people.set_job(chosen.id, Edit.of(was, job)))
  chosen
}

// `sent` has who has sent which hotel's report this month.
fn take_turn(league: League, edit sent: Set<(Slot, Bool)>, turn: Turn) {
  Turn { person, is_abbey, act } = turn
  hotel = if is_abbey { league.ann } else { league.bo }
  if act is :send_low | :send_high {
    sender = appointed(league, person, Job { hotel_id: hotel.hotel_id })
    sender.send([if act is :send_low { 80 } else { 81 }])
    sent.add((person, is_abbey))
    return
  }

  if not sent.any(it => it.1 == is_abbey) { return }
  decider = appointed(league, person, Job { role: :director }).client
  if act is :send_back {
    decider.send(Server.review.send_back(league.submission(hotel), "No"))
  } else if sent.has((person, is_abbey)) {
    expect decider.send(league.approving(hotel)) fails e and e.kind is :forbidden
  } else {
    decider.send(league.approving(hotel))
  }
}

test "an approval is refused just if that director has sent the hotel's report this month" (
  months: [[Turn; 10]; 2],
) with scenarios {
  set_time_limit(5m)
  play(() => {
    league = league_in(february)
    for turns in months {
      var sent = Set<(Slot, Bool)>()
      for turn in turns { take_turn(league, edit sent, turn) }
      for person in 0..3 {
        for is_abbey in [true, false] {
          take_turn(league, edit sent, Turn { person, is_abbey, act: :approve })
        }
      }

      league.director.send(Server.closing.cancel(Seen.of(league.desk())))
      league.open(february)
    }
  })
}
