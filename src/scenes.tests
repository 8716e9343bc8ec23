// The small league that most scenes start from. A scene begins on March 1, 2027.
import calls { Edit, ExportCall, Seen }
import time { Date, YearMonth }
import server/scenarios { TestClient }
import ../share/measure { Definition, Figure }
import ../share/suggestions { guest_rating, typed_complaints, typed_occupancy }
import ./account { as_director }
import ./closing
import ./hotels { add_hotel }
import ./measures
import ./months
import ./people { Job, invited }
import ./reports { OwnReport, Sheet }
import ./review { Review, Submission }

pub const january = YearMonth { year: 2027, month: 1 }
pub const february = YearMonth { year: 2027, month: 2 }
pub const march = YearMonth { year: 2027, month: 3 }
pub const due = Date { year: 2027, month: 3, day: 8 }
pub const empty_rooms = Definition { ..typed_occupancy, name: "Empty rooms", better: :lower }

pub data Manager { client: TestClient, id: Text, hotel_id: Text }

// A hotel to add, and the name of the manager to invite for it.
pub data Posting { manager: Text, hotel: Text, town: Text = "Leeds" }

// `managers` are in the order that their hotels were added. `ann`, `bo` and `cy` are the first
// three.
pub data League {
  director: TestClient,
  managers: List<Manager>,
  ann: Manager,
  bo: Manager,
  cy: Manager,
}

const usual_measures: List<Definition> = [typed_occupancy, guest_rating, typed_complaints]

const usual_postings: List<Posting> = [
  Posting { manager: "ann", hotel: "Abbey" },
  Posting { manager: "bo", hotel: "Bridge" },
  Posting { manager: "cy", hotel: "Castle" },
]

// No month is open yet.
pub fn new_league(
  measures: [Definition] = usual_measures,
  postings: [Posting] = usual_postings,
) -> League {
  director = as_director()
  for definition in measures { _ = director.send(Server.measures.add(definition)) }
  managers = postings.map(it => new_manager(director, it.manager, it.hotel, town: it.town))
  League { director, ann: managers[0], bo: managers[1], cy: managers[2], managers }
}

pub fn open_league(measures: [Definition] = usual_measures, month: YearMonth = february) -> League {
  league = new_league(measures: measures)
  league.open(month)
  league
}

pub fn new_manager(director: TestClient, name: Str, hotel: Str, town: Str = "Leeds") -> Manager {
  hotel_id = add_hotel(director, hotel, town: town)
  (client, id) = invited(name, job: Job { hotel_id })
  Manager { client, id, hotel_id }
}

pub fn League.open(self, month: YearMonth) { @director.send(Server.months.open(month, due)) }

pub fn Manager.report(self) -> OwnReport {
  @client.send(Server.reports.mine()) else panic("no month is open")
}

// What a manager types for one measure. A figure that's none is left blank.
pub type Answer = typed(Figure?) | counted(top: Int, bottom: Int)

// Returns the call that their form would make now, to be sent later. The answers are for the first
// measures, and any other keeps what it had.
pub fn Manager.answering(self, answers: [Answer], note: Str = "") -> ExportCall<Sheet> {
  report = @report()
  var sheet = Sheet { entries: report.sheet.entries, note }
  for i, answer in answers {
    edit entry = sheet.entries[i]
    (entry.typed, entry.top, entry.bottom) = match answer {
      :typed(figure) => (reports.as_typed(figure), "", "")
      :counted(top, bottom) => ("", "{top}", "{bottom}")
    }
  }

  Server.reports.send(report.hotel_id, report.month, Edit.of(report.sheet, sheet))
}

pub fn Manager.answer(self, answers: [Answer]) { _ = @client.send(@answering(answers)) }

// The same for typed measures alone.
pub fn Manager.sending(self, figures: [Figure?], note: Str = "") -> ExportCall<Sheet> {
  @answering(figures.map(it => Answer.typed(it)), note: note)
}

pub fn Manager.send(self, figures: [Figure?]) { _ = @client.send(@sending(figures)) }

// The same for a first measure that's worked out.
pub fn Manager.send_counts(self, top: Int, bottom: Int) { @answer([:counted(top, bottom)]) }

pub fn League.desk(self) -> Review {
  @director.send(Server.review.current()) else panic("no month is open")
}

pub fn League.submission(self, manager: Manager) -> Seen<Submission> {
  hotels = @desk().hotels
  Seen.of(
    hotels.first_where(it => it.id == manager.hotel_id)?.submission else panic("nothing was sent")
  )
}

pub fn League.approving(self, manager: Manager) -> ExportCall<()> {
  Server.review.approve(@submission(manager))
}

// Has a manager send figures, and the director approve them.
pub fn League.enter(self, manager: Manager, figures: [Figure?]) {
  manager.send(figures)
  @director.send(@approving(manager))
}

// The same for a first measure that's worked out. `figures` are for the measures after it.
pub fn League.enter_counts(self, manager: Manager, top: Int, bottom: Int, figures: [Figure] = []) {
  manager.answer([Answer.counted(top, bottom)] + figures.map(it => Answer.typed(it)))
  @director.send(@approving(manager))
}

// Returns the call that gives a measure a new definition. `at` is its position in the list.
pub fn League.redefining(self, definition: Definition, at: Size = 0) -> ExportCall<Definition> {
  chosen = @director.send(Server.measures.list())[at]
  Server.measures.update(chosen.id, Edit.of(chosen.definition, definition))
}

pub fn League.redefine(self, definition: Definition, at: Size = 0) {
  _ = @director.send(@redefining(definition, at: at))
}

pub fn League.remove_measure(self, at: Size) {
  chosen = @director.send(Server.measures.list())[at]
  @director.send(Server.measures.remove(chosen.id, Seen.of(chosen.definition)))
}

pub fn League.closing(self) -> ExportCall<()> {
  Review { month, contest, .. } = @desk()
  Server.closing.close(Seen.of(closing.Publication { month, contest }))
}

pub fn League.close(self) { @director.send(@closing()) }

// January ends Abbey 9, Bridge 4½ and Castle 4½. February ends Bridge 7½, Abbey 5½ and Castle 5.
pub fn league_with_history() -> League {
  league = open_league(month: january)
  league.enter(league.ann, [75, 9, 1])
  league.enter(league.bo, [70, 7, 3])
  league.enter(league.cy, [60, 8, 3])
  league.close()
  league.open(february)
  league.enter(league.ann, [80, 8, 2])
  league.enter(league.bo, [80.4, 8.5, 2])
  league.enter(league.cy, [99, 7.9, none])
  league.close()
  league
}
