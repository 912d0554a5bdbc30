// Scenes run the real main on a simulated network, disk and clock. helpers.tests has what they
// share.
import server/scenarios
import ./account { joined, signed_in }  // so that stet eval has them
import ./town { change_settings }

// Runs a scene on a new board, once its admin has opened it for anyone to join.
pub fn play(scene: fn()) {
  play_from([], () => {
    change_settings(signed_in("admin"), town => town.is_invitation_only = false)
    scene()
  })
}

// Starts the server on a disk that has these files, and runs a scene. Put any settings that the
// server needs here, as in "LIMIT=5".
pub fn play_from(files: [(Str, [u8])], scene: fn()) {
  settings: [Str] = [
    "ADMIN_EMAIL=admin@example.com",
    "ADMIN_PASSWORD=a-password",
    "SMTP={scenarios.mail_relay_address("smtp")}",
    "MAIL_FROM=app@example.com",
    "SITE_URL=https://app.example",
  ]

  scenarios.run(main, settings: settings, files: files, scene)
}
