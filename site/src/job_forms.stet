// The dialogs in which a director invites someone, or changes their job.
import editing { Draft }
import widgets/dialog
import ../../share/names { alphabetical }
import ../../src/hotels { ListedHotel }
import ../../src/people { Invitation, Job, Person }
import ../../src/roles { Role }
import ./layout { Field }

pub view InvitationForm(all_hotels: [ListedHotel], on.close) {
  var draft = Draft<Invitation>.blank()

  <dialog.Dialog aria-label="Invitation" on.close={on.close()}>
    <form
      edits={edit @draft}
      key={1}
      on.submit={
        await Server.people.invite(form)
        on.close()
      }
    >
      <hgroup>
        <h2>"Invitation"</h2><p>"They'll get a link by email, to choose a password."</p>
      </hgroup>
      <Field label="Their name" value={edit @draft.name} required autocomplete="off" autofocus/>
      <Field
        label="Their email"
        value={edit @draft.email}
        type="email"
        required
        autocomplete="off"
      />
      <JobFields job={edit @draft.job} all_hotels={all_hotels}/>
      <footer>
        <button type="button" on.click={on.close()}>"Cancel"</button>
        <button class="primary">"Send invitation"</button>
      </footer>
    </form>
  </dialog.Dialog>
}

pub view JobForm(person: Person, all_hotels: [ListedHotel], on.close) {
  var draft = Draft.of(person.job)

  <dialog.Dialog aria-label="{person.name}'s job" on.close={on.close()}>
    <form
      edits={edit @draft}
      key={person.id}
      on.submit={
        await Server.people.set_job(person.id, form)
        on.close()
      }
    >
      <h2>"{person.name}'s job"</h2>
      <JobFields job={edit @draft} all_hotels={all_hotels}/>
      <footer>
        <button type="button" on.click={on.close()}>"Cancel"</button>
        <button class="primary">"Save"</button>
      </footer>
    </form>
  </dialog.Dialog>
}

view JobFields(edit job: Draft<Job>, all_hotels: [ListedHotel]) {
  <label>
    "Their role"
    <select value={edit @job.role}>
      for role in Role.all { <option value={role.name}>{role.title}</option> }
    </select>
  </label>
  if @job.role.value() is some(:director) {
    <p class="muted">"A director sees every hotel's figures, and can demote or disable you."</p>
  } else {
    <label>
      "Their hotel"
      <select value={edit @job.hotel_id}>
        <option value="">"No hotel"</option>
        for hotel in all_hotels.sorted_by(it => alphabetical(it.details.name)) {
          <option value={hotel.id}>{hotel.details.name}</option>
        }
      </select>
    </label>
  }
}
