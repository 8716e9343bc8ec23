// The table in which a director reads each hotel's figures, and decides on them.
import calls
import fields
import extra/data_table
import widgets/dialog
import ../../share/measure { Measure }
import ../../src/reports { Status }
import ../../src/review { HotelInReview, Review, Submission }
import ./report_status { StatusBadge }

// A table's rows can't hold a Map of figures, so each says where its hotel is in the review.
data Line { id: Text, name: Text, urgency: Int, position: Size }

Line is fields.Fields

table urgency_of(status: Status?) -> Int {
  some(:waiting)   => 0
  some(:sent_back) => 1
  none             => 2
  some(:approved)  => 3
}

fn statuses_in(current: Review) -> Map<Text, Status> {
  var statuses = Map<Text, Status>()
  for hotel in current.hotels { statuses[hotel.id] = hotel.submission?.status else continue }
  statuses
}

pub view Submissions(current: Review) {
  // The order goes by the statuses when it was chosen, so that another hotel's Approve never moves
  // under the pointer.
  var sorted_statuses = statuses_in(current)
  live lines = List.filled_by(current.hotels.size, position => {
    HotelInReview { id, name, .. } = current.hotels[position]
    Line { id, name, urgency: urgency_of(@sorted_statuses.get(id)), position }
  })

  live columns = columns_for(current.measures)
  live table = data_table.table(
    @lines,
    line => line.id,
    @columns,
    default_sort: "name",
    is_paged: false,
    on.query: @sorted_statuses = statuses_in(current),
  )

  <data_table.Table table={@table} label="Figures from each hotel" class="submissions pin-first">
    view cell(line, field) {
      hotel = current.hotels.get(line.position) else return
      match field {
        "name" => <HotelCell hotel={hotel}/>
        "urgency" => <StatusBadge status={hotel.submission?.status}/>
        "actions" => if hotel.submission is some(sent) { <Decision name={hotel.name} sent={sent}/> }
        else => for chosen in current.measures if chosen.id == field {
          <FigureCell hotel={hotel} chosen={chosen}/>
        }
      }
    }
  </data_table.Table>
}

fn columns_for(measures: [Measure]) -> List<data_table.Column> {
  var columns: List<data_table.Column> = [
    data_table.column("name", "Hotel", width: 210, cell_class: "wrap"),
  ]
  for it in measures {
    columns.push(
      data_table.column(
        it.id,
        it.definition.name,
        numeric: true,
        cell_class: "wrap",
        has_data: false,
      )
    )
  }

  columns.push(data_table.column("urgency", "Status", width: 110))
  columns.push(data_table.actions_column("Decision", width: 180))
  columns
}

view HotelCell(hotel: HotelInReview) {
  <div class="stacked">
    <strong>{hotel.name}</strong>
    if hotel.sender is some(sender) and hotel.submission is some(sent) {
      <small>
        if sent.note.is_blank() { "From {sender}" } else { "{sender}: “{sent.note}”" }
      </small>
      if sent.status is :sent_back { <small>"Sent back: “{sent.reply}”"</small> }
    }
  </div>
}

view FigureCell(hotel: HotelInReview, chosen: Measure) {
  live figure = hotel.submission?.figures.get(chosen.id)

  <div class="stacked">
    <span class="figure">{@figure.map(it => chosen.definition.show(it)) else "—"}</span>
    if hotel.submission?.counts.get(chosen.id) is some(sent) {
      <small class="counts">{sent.words()}</small>
    }
    if hotel.previous.get(chosen.id) is some(previous) {
      <small class="previous">"was {previous}"</small>
    }
  </div>
}

view Decision(name: Str, sent: Submission) {
  live decision = calls.deciding_on(sent)
  var is_explaining = false

  <div class="row-buttons">
    if sent.status is not :approved {
      <button
        class="small"
        aria-label="Approve {name}"
        on.click={await Server.review.approve(@decision.seen)}
      >
        "Approve"
      </button>
    }
    if sent.status is not :sent_back {
      <button class="ghost small" aria-label="Send back {name}" on.click={@is_explaining = true}>
        "Send back"
      </button>
    }
  </div>
  if @is_explaining {
    <dialog.Dialog
      class="from-cell"
      aria-label="Send figures back"
      on.close={@is_explaining = false}
    >
      <form
        on.submit={
          await Server.review.send_back(@decision.seen, form)
          @is_explaining = false
        }
      >
        <h2>"Send {name}'s figures back"</h2>
        <div>
          <label>"What needs fixing?" <textarea name="reason" required autofocus></textarea></label>
        </div>
        <footer>
          <button type="button" on.click={@is_explaining = false}>"Cancel"</button>
          <button class="primary">"Send them back"</button>
        </footer>
      </form>
    </dialog.Dialog>
  }
}
