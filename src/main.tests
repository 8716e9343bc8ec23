// Scenes run the real main on a simulated network, disk and clock.
import server/scenarios
import ./account { as_director }  // so that stet eval has it
import ./screens { busy_league }  // and this

// Starts the server and runs a scene. Put any settings that the server needs here, as in "LIMIT=5".
pub fn play(scene: fn()) {
  settings: List<Text> = [
    "SMTP={scenarios.mail_relay_address("smtp")}",
    "MAIL_FROM=app@example.com",
    "SITE_URL=https://app.example",
  ]

  play_with(settings, scene)
}

// Runs a scene on a server that has only a director and these settings.
pub fn play_with(settings: [Text], scene: fn()) {
  var all: List<Str> = ["ADMIN_EMAIL=director@example.com", "ADMIN_PASSWORD=a-password"]
  for setting in settings { all.push(setting) }
  scenarios.run(main, settings: all, scene)
}
