// Scenes run the real main on a simulated network, disk and clock.
import server/scenarios { anonymous, kill, start }
import ./account { signed_in }
import ./proposals
import ./sample { sample_project }
import ./voting { closed }

// Starts the server and runs a scene.
pub fn play(scene: fn()) {
  settings: [Str] = [
    "ADMIN_EMAIL=admin@example.com",
    "ADMIN_PASSWORD=a-password",
    "SMTP={scenarios.mail_relay_address("smtp")}",
    "MAIL_FROM=app@example.com",
    "SITE_URL=https://app.example",
  ]

  scenarios.run(main, settings: settings, scene)
}

test "the whole record survives a crash, and an open vote can then be closed" with scenarios {
  set_time_limit(2m)
  play(() => {
    _ = sample_project()
    record = anonymous().send(Server.proposals.list())
    kill()
    start([])
    expect record.size == 5 and anonymous().send(Server.proposals.list()) == record
    closed(signed_in("admin"), 4)
    expect anonymous().send(Server.proposals.one(4)).summary.status is :failed
  })
}
