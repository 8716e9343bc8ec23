// Scenes run the real main on a simulated network, disk and clock.
import server/scenarios
import ./account { as_director }  // so that stet eval has it
import ./screens { busy_league }  // and this

// Starts the server and runs a scene. Put any settings that the server needs here, as in "LIMIT=5".
pub fn play(scene: fn()) { play_with(mail_relay(), scene) }

pub fn mail_relay() -> List<Text> {
  [
    "SMTP={scenarios.mail_relay_address("smtp")}",
    "MAIL_FROM=app@example.com",
    "SITE_URL=https://app.example",
  ]
}

// Runs a scene on a server that has only a director and these settings.
pub fn play_with(settings: [Text], scene: fn()) {
  scenarios.run(main, settings: with_director(settings), scene)
}

pub fn with_director(settings: [Text]) -> List<Str> {
  var all: List<Str> = ["ADMIN_EMAIL=director@example.com", "ADMIN_PASSWORD=a-password"]
  for setting in settings { all.push(setting) }
  all
}
