// Whose invitation is whose, and when its link stops working.
import calls { Edit, ExportCall }
import server/scenarios { TestClient, anonymous, checkpoint, kill, start }
import ./account { as_director, mailed_code, signed_in }
import ./main { play }
import ./people { Invitation, Job, id_of, invited }
import ./reset

with scenarios

const directing = Job { role: :director }

fn inviting(name: Str, job: Job = Job {}) -> ExportCall<()> {
  Server.people.invite(Invitation { name, email: "{name}@example.com", job })
}

// This and the next return the code in the link that's mailed.
fn invite(director: TestClient, name: Str, job: Job = Job {}) -> Text {
  since = checkpoint()
  director.send(inviting(name, job: job))
  mailed_code(name, since)
}

fn send_new_link(director: TestClient, name: Str) -> Text {
  since = checkpoint()
  director.send(Server.people.invite_again(id_of(director, name)))
  mailed_code(name, since)
}

// Follows a link, and returns whether it worked.
fn accepts(code: Str) -> Bool {
  anonymous().send(Server.reset.set_password(code, "a-password")) catch e {
    expect e.message.starts_with("This link has been used")
    return false
  }

  true
}

fn listed_names() -> List<Text> { as_director().send(Server.people.list()).map(it => it.name) }

type Removal = disable | demote

fn set_removed(id: Str, how: Removal, is_removed: Bool) {
  match how {
    :disable => as_director().send(Server.people.set_disabled(id, is_removed))
    :demote => {
      change = if is_removed { Edit.of(directing, Job {}) } else { Edit.of(Job {}, directing) }
      _ = as_director().send(Server.people.set_job(id, change))
    }
  }
}

test "removing a director withdraws their invitations for good, and nobody else's" {
  play(() => {
    (dan, dan_id) = invited("Dan", job: directing)
    links = [invite(dan, "Spare", job: directing), invite(dan, "Eve")]
    expect accepts(invite(dan, "Fay"))
    gus_link = invite(as_director(), "Gus")
    how = each(Removal.disable, Removal.demote)
    set_removed(dan_id, how, true)
    expect not links.any(accepts)

    kill()
    start([])
    expect not links.any(accepts)
    set_removed(dan_id, how, false)
    expect not links.any(accepts)
    expect listed_names() == ["Director", "Dan", "Fay", "Gus"]

    expect signed_in("Fay").send(Server.account.me()).name == "Fay"
    expect accepts(gus_link) and accepts(invite(as_director(), "Eve"))
  })
}

test "an invitation belongs to whoever sent its latest link" {
  play(() => {
    (me, (dan, dan_id)) = (as_director(), invited("Dan", job: directing))
    _ = invite(dan, "Eve")
    eves_link = send_new_link(me, "Eve")
    gus_links = [invite(me, "Gus"), send_new_link(dan, "Gus")]
    set_removed(dan_id, :disable, true)
    expect not gus_links.any(accepts) and accepts(eves_link)
    expect listed_names() == ["Director", "Dan", "Eve"]
  })
}
