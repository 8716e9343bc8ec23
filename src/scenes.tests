// The small league that most scenes start from. A scene begins on March 1, 2027.
import calls { Edit, ExportCall, Seen }
import time { Date, YearMonth }
import server/scenarios { TestClient }
import ../share/measure { Definition, Figure }
import ../share/suggestions { guest_rating, typed_complaints, typed_occupancy }
import ./account { as_director }
import ./closing
import ./hotels { add_hotel }
import ./measures
import ./months
import ./people { Job, invited }
import ./reports { OwnReport, Sheet }
import ./review { Review, Submission }

pub const january = YearMonth { year: 2027, month: 1 }
pub const february = YearMonth { year: 2027, month: 2 }
pub const march = YearMonth { year: 2027, month: 3 }
pub const due = Date { year: 2027, month: 3, day: 8 }
pub const empty_rooms = Definition { ..typed_occupancy, name: "Empty rooms", better: :lower }

pub data Manager { client: TestClient, id: Text, hotel_id: Text }

// A hotel to add, and the name of the manager to invite for it.
pub data Posting { manager: Text, hotel: Text, town: Text = "Leeds" }

// `managers` are in the order that their hotels were added. `ann`, `bo` and `cy` are the first
// three.
pub data League {
  director: TestClient,
  managers: List<Manager>,
  ann: Manager,
  bo: Manager,
  cy: Manager,
}

const usual_measures: List<Definition> = [typed_occupancy, guest_rating, typed_complaints]

const usual_postings: List<Posting> = [
  Posting { manager: "ann", hotel: "Abbey" },
  Posting { manager: "bo", hotel: "Bridge" },
  Posting { manager: "cy", hotel: "Castle" },
]

// No month is open yet.
pub fn new_league(
  measures: [Definition] = usual_measures,
  postings: [Posting] = usual_postings,
) -> League {
  director = as_director()
  for definition in measures { _ = director.send(Server.measures.add(definition)) }
  managers = postings.map(it => new_manager(director, it.manager, it.hotel, town: it.town))
  League { director, ann: managers[0], bo: managers[1], cy: managers[2], managers }
}

pub fn open_league(measures: [Definition] = usual_measures, month: YearMonth = february) -> League {
  league = new_league(measures: measures)
  league.open(month)
  league
}

pub fn new_manager(director: TestClient, name: Str, hotel: Str, town: Str = "Leeds") -> Manager {
  hotel_id = add_hotel(director, hotel, town: town)
  (client, id) = invited(name, job: Job { hotel_id })
  Manager { client, id, hotel_id }
}

pub fn League.open(self, month: YearMonth) { @director.send(Server.months.open(month, due)) }

pub fn Manager.report(self) -> OwnReport {
  @client.send(Server.reports.mine()) else panic("no month is open")
}

// Returns the call that their form would make now, to be sent later.
pub fn Manager.sending(self, figures: [Figure?], note: Str = "") -> ExportCall<Sheet> {
  report = @report()
  var sheet = Sheet { entries: report.sheet.entries, note }
  for i, figure in figures { sheet.entries[i].typed = reports.as_typed(figure) }
  Server.reports.send(report.hotel_id, report.month, Edit.of(report.sheet, sheet))
}

pub fn Manager.send(self, figures: [Figure?]) { _ = @client.send(@sending(figures)) }

// The same for a league whose first measure is worked out. `figures` are for the measures after it.
pub fn Manager.sending_counts(
  self,
  top: Int,
  bottom: Int,
  figures: [Figure] = [],
) -> ExportCall<Sheet> {
  report = @report()
  var sheet = copy report.sheet
  (sheet.entries[0].top, sheet.entries[0].bottom) = ("{top}", "{bottom}")
  for i, figure in figures { sheet.entries[i + 1].typed = reports.as_typed(figure) }
  Server.reports.send(report.hotel_id, report.month, Edit.of(report.sheet, sheet))
}

pub fn Manager.send_counts(self, top: Int, bottom: Int) {
  _ = @client.send(@sending_counts(top, bottom))
}

pub fn League.desk(self) -> Review {
  @director.send(Server.review.current()) else panic("no month is open")
}

pub fn League.submission(self, manager: Manager) -> Seen<Submission> {
  hotels = @desk().hotels
  Seen.of(
    hotels.first_where(it => it.id == manager.hotel_id)?.submission else panic("nothing was sent")
  )
}

pub fn League.approving(self, manager: Manager) -> ExportCall<()> {
  Server.review.approve(@submission(manager))
}

// Has a manager send figures, and the director approve them.
pub fn League.enter(self, manager: Manager, figures: [Figure?]) {
  manager.send(figures)
  @director.send(@approving(manager))
}

pub fn League.enter_counts(self, manager: Manager, top: Int, bottom: Int, figures: [Figure] = []) {
  _ = manager.client.send(manager.sending_counts(top, bottom, figures: figures))
  @director.send(@approving(manager))
}

// Gives the first measure a new definition.
pub fn League.redefine(self, definition: Definition) {
  first = @director.send(Server.measures.list())[0]
  _ = @director.send(Server.measures.update(first.id, Edit.of(first.definition, definition)))
}

pub fn League.closing(self) -> ExportCall<()> {
  Review { month, contest, .. } = @desk()
  Server.closing.close(Seen.of(closing.Publication { month, contest }))
}

pub fn League.close(self) { @director.send(@closing()) }

// January ends Abbey 9, Bridge 4½ and Castle 4½. February ends Bridge 7½, Abbey 5½ and Castle 5.
pub fn league_with_history() -> League {
  league = open_league(month: january)
  league.enter(league.ann, [75, 9, 1])
  league.enter(league.bo, [70, 7, 3])
  league.enter(league.cy, [60, 8, 3])
  league.close()
  league.open(february)
  league.enter(league.ann, [80, 8, 2])
  league.enter(league.bo, [80.4, 8.5, 2])
  league.enter(league.cy, [99, 7.9, none])
  league.close()
  league
}
