// The director's list of hotels.
import editing { Draft }
import icons { Icon }
import extra/data_table
import widgets/dialog
import ../../src/hotels { Details, ListedHotel }
import ./layout { Field, Shell }

view HotelsScreen() at "/hotels" in Shell {
  live listed = await Server.hotels.list()
  live columns = [
    data_table.column("details.name", "Hotel", cell_class: "wrap"),
    data_table.column("details.town", "Town", cell_class: "wrap"),
    data_table.column("is_retired", "Status"),
    data_table.actions_column("Actions", width: 190),
  ]
  live table = data_table.table(
    @listed,
    hotel => hotel.id,
    @columns,
    default_sort: "details.name",
    is_paged: false,
  )
  var is_adding = false
  var editing_id: Text? = none

  <title>"Hotels"</title>
  <header>
    <hgroup>
      <h1>"Hotels"</h1><p>"Every competing hotel is ranked, whether or not it sends figures."</p>
    </hgroup>
    <button class="primary" on.click={@is_adding = true}>
      <Icon name={icons.plus}/>"Add a hotel"
    </button>
  </header>
  <data_table.Table table={@table} label="Hotels" empty="There are no hotels yet.">
    view cell(hotel, field) {
      match field {
        "is_retired" if hotel.is_retired => <span class="status">"Retired"</span>
        "is_retired" => <span class="status success">"Competing"</span>
        "actions" => <HotelButtons hotel={hotel} on.open={@editing_id = hotel.id}/>
        else => "{@table.cell_text(hotel, field)}"
      }
    }
  </data_table.Table>
  if @is_adding { <NewHotel on.close={@is_adding = false}/> }
  if @listed.first_where(it => it.id == @editing_id) is some(hotel) {
    <HotelEditor hotel={hotel} on.close={@editing_id = none}/>
  }
}

view HotelButtons(hotel: ListedHotel, on.open) {
  live name = hotel.details.name

  fn retire() {
    detail = "It won't be ranked in the open month or later ones, and its managers will no longer see the league. Closed months keep it."
    if await dialog.confirm(
      "Retire {@name}?",
      detail: detail,
      accept: "Retire it",
      is_destructive: true,
    ) {
      await Server.hotels.set_retired(hotel.id, true)
    }
  }

  <div class="row-buttons">
    <button class="ghost small" aria-label="Edit {@name}" on.click={on.open()}>"Edit"</button>
    if hotel.is_retired {
      <button
        class="ghost small"
        aria-label="Bring back {@name}"
        on.click={await Server.hotels.set_retired(hotel.id, false)}
      >
        "Bring back"
      </button>
    } else {
      <button class="ghost small" aria-label="Retire {@name}" on.click={await retire()}>
        "Retire"
      </button>
    }
  </div>
}

view NewHotel(on.close) {
  var draft = Draft<Details>.blank()

  <dialog.Dialog aria-label="New hotel" on.close={on.close()}>
    <form
      edits={edit @draft}
      key={1}
      on.submit={
        _ = await Server.hotels.add(form)
        on.close()
      }
    >
      <h2>"New hotel"</h2>
      <HotelFields details={edit @draft} on.cancel={on.close()}/>
    </form>
  </dialog.Dialog>
}

view HotelEditor(hotel: ListedHotel, on.close) {
  var draft = Draft.of(hotel.details)

  <dialog.Dialog aria-label="Edit hotel" on.close={on.close()}>
    <form
      edits={edit @draft}
      key={hotel.id}
      on.submit={
        await Server.hotels.update(hotel.id, form)
        on.close()
      }
    >
      <h2>"Edit hotel"</h2>
      <HotelFields details={edit @draft} on.cancel={on.close()}/>
    </form>
  </dialog.Dialog>
}

view HotelFields(edit details: Draft<Details>, on.cancel) {
  <Field label="Hotel name" value={edit @details.name} required autofocus/>
  <Field label="Town or city" value={edit @details.town} required/>
  <footer>
    <button type="button" on.click={on.cancel()}>"Cancel"</button>
    <button class="primary">"Save"</button>
  </footer>
}
