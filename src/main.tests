// Scenes run the real main on a simulated network, disk and clock.
import server/scenarios
import ./account { joined }  // so that stet eval has it

// Starts the server and runs a scene.
pub fn play(scene: fn()) { scenarios.run(main, settings: scene_settings(), scene) }

fn scene_settings() -> List<Text> {
  [
    "ADMIN_EMAIL=admin@example.com",
    "ADMIN_PASSWORD=a-password",
    "SMTP={scenarios.mail_relay_address("smtp")}",
    "MAIL_FROM=app@example.com",
    "SITE_URL=https://app.example",
  ]
}

// The same, on the data that `earlier_release` saves.
pub fn play_after(earlier_release: concurrent fn(), scene: fn()) {
  scenarios.run(
    main,
    autostart: false,
    settings: scene_settings(),
    other_programs: _ => {
      earlier_release()
      0
    },
    () => {
      expect scenarios.run_command("", program: "earlier release").exit_code == 0
      scenarios.start([])
      scene()
    },
  )
}
