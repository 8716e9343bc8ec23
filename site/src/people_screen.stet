// The director's list of accounts. For anyone else the query is refused.
import icons { Icon }
import extra/data_table
import widgets/menus
import widgets/toasts
import ../../src/hotels
import ../../src/people { Person, Withdrawn }
import ./job_forms { InvitationForm, JobForm }
import ./layout { Shell }

view PeopleScreen() at "/people" in Shell {
  live everyone = await Server.people.list()
  live withdrawn = await Server.people.list_withdrawn()
  live all_hotels = await Server.hotels.list()
  live columns = [
    data_table.column("name", "Name", cell_class: "wrap"),
    data_table.column("email", "Email", cell_class: "wrap"),
    data_table.column("job_title", "Job", cell_class: "wrap"),
    data_table.column("access", "Account"),
    data_table.actions_column("Actions"),
  ]
  live table = data_table.table(
    @everyone,
    person => person.id,
    @columns,
    default_sort: "name",
    is_paged: false,
  )
  var is_inviting = false
  var editing_id: Text? = none

  <title>"People"</title>
  <header>
    <hgroup><h1>"People"</h1><p>"Each general manager reports for one hotel."</p></hgroup>
    <button class="primary" on.click={@is_inviting = true}>
      <Icon name={icons.user_plus}/>"Invite someone"
    </button>
  </header>
  if not @withdrawn.is_empty() {
    <WithdrawnNotice key={@withdrawn.size} withdrawn={@withdrawn}/>
  }
  <data_table.Table table={@table} label="People">
    view cell(person, field) {
      match field {
        "access" => <span
          class="status"
          class.success={person.access is :active}
          class.warning={person.access is :invited}
        >
          {person.access.label}
        </span>
        "actions" => if person.may_change {
          <PersonMenu person={person} on.open={@editing_id = person.id}/>
        }
        else => "{@table.cell_text(person, field)}"
      }
    }
  </data_table.Table>
  if @is_inviting {
    <InvitationForm all_hotels={@all_hotels} on.close={@is_inviting = false}/>
  }
  if @everyone.first_where(it => it.id == @editing_id) is some(person) {
    <JobForm person={person} all_hotels={@all_hotels} on.close={@editing_id = none}/>
  }
}

view WithdrawnNotice(withdrawn: [Withdrawn]) {
  // The focus brings it into sight from far down a long list.
  <div class="alert warning stack withdrawn" role="alert" tabindex="-1" autofocus>
    <p>
      "These invitations were withdrawn when a director was disabled or demoted. "
      "Invite again anyone who should still join."
    </p>
    <ul>
      for it in withdrawn key it.email { <li>"{it.name} ({it.email}), {it.job_title}"</li> }
    </ul>
    <div>
      <button
        class="small"
        on.click={await Server.people.dismiss_withdrawn(withdrawn.map(it => it.email))}
      >
        "Dismiss"
      </button>
    </div>
  </div>
}

view PersonMenu(person: Person, on.open) {
  action resend() {
    skip if running

    await Server.people.invite_again(person.id)
    toasts.show("A new link is on its way to {person.email}.", kind: :success)
  }

  <menus.Menu class="ghost icon" aria-label="Options for {person.name}">
    view label() { <Icon name={icons.ellipsis}/> }
    <menus.MenuItem on.click={on.open()}>"Change job"</menus.MenuItem>
    match person.access {
      :invited => {
        <menus.MenuItem on.click={resend()}>"Send a new link"</menus.MenuItem>
        <menus.MenuItem on.click={Server.people.withdraw(person.id)}>
          "Withdraw invitation"
        </menus.MenuItem>
      }
      :active => <menus.MenuItem on.click={Server.people.set_disabled(person.id, true)}>
        "Disable account"
      </menus.MenuItem>
      :disabled => <menus.MenuItem on.click={Server.people.set_disabled(person.id, false)}>
        "Enable account"
      </menus.MenuItem>
    }
  </menus.Menu>
}
