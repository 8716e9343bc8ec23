// Where a link that sets a password goes, under each way of setting up the server.
import server/scenarios { anonymous, checkpoint, mail_relay_address, wait }
import ./account { as_director, mailed_code }
import ./main { play_with }
import ./people { Invitation, Job }
import ./reset

fn invite_ann() {
  invitation = Invitation { name: "Ann", email: "ann@example.com", job: Job {} }
  as_director().send(Server.people.invite(invitation))
}

fn ask_for_reset() {
  anonymous().send(Server.reset.send_link("director@example.com"))
}

fn expect_links_refused() {
  since = checkpoint()
  expect invite_ann() fails e and e.message == "This site can't send email yet."
  expect ask_for_reset() fails e and e.message == "This site can't send email yet."
  wait(1m)
  expect as_director().send(Server.people.list()).map(it => it.email) == ["director@example.com"]
  expect since.places_reached("/reset#").is_empty()
}

test "on one machine, SMTP=log prints a link instead of mailing it" with scenarios {
  settings: List<Text> = ["SMTP=log"]
  play_with(settings, () => {
    since = checkpoint()
    if each(true, false) { invite_ann() } else { ask_for_reset() }
    wait(1m)
    expect since.places_reached("/reset#") == [:log]
  })
}

test "with a relay but no sender's address, nobody is invited and no link is printed"
    with scenarios {
  var given: List<Text> = ["SMTP={mail_relay_address("smtp")}"]
  if each(false, true) { given.push("SITE_URL=https://league.example") }
  play_with(given, () => expect_links_refused())
}

// The ways that README.md puts a server online, and one whose proxy is on the same machine.
const online: List<List<Text>> = [
  ["HOST=0.0.0.0", "HOSTS=league.example", "STET_BEHIND_PROXY=https"],
  ["HOST=0.0.0.0", "HOSTS=nas.lan", "STET_BEHIND_PROXY=none"],
  ["HOSTS=league.example", "STET_BEHIND_PROXY=https"],
]

const addresses: List<Text> = ["MAIL_FROM=app@example.com", "SITE_URL=https://league.example"]

test "a server that's online with no relay prints no link, even if it's told to" with scenarios {
  var given = online[each(0..online.size)]
  if each(false, true) { given.push("SMTP=log") }
  if each(false, true) { given += addresses }
  play_with(given, () => expect_links_refused())
}

test "a server that's online with a relay gives a link only to its owner" with scenarios {
  var given = online[each(0..online.size)] + addresses
  given.push("SMTP={mail_relay_address("smtp")}")
  play_with(given, () => {
    since = checkpoint()
    invite_ann()
    ask_for_reset()
    wait(1m)
    for name in ["ann", "director"] {
      expect since.places_reached(mailed_code(name, since)) == [:mail("{name}@example.com")]
    }
  })
}
