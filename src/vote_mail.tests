import server/scenarios { checkpoint, kill, last_as_reply, start, wait }
import ./main { play }
import ./helpers/accounts { joined }
import ./helpers/actions { opened, seated }

test "the other voters on the roll are mailed when a proposal opens, even after a crash"
    with scenarios {
  play(() => {
    (ann, _, _) = (seated("ann", none), seated("bo", none), joined("cy"))
    since = checkpoint()
    _ = opened(ann, "Sprint", 500)
    if each(false, true) {
      kill()
      start([])
    }

    wait(5m)
    mailed = last_as_reply(since.outgoing_calls("MAIL bo@example.com")).body
    expect mailed.contains("spending $500.00.")
      and mailed.contains("https://app.example/proposals/1")
    for other in ["ann", "cy", "admin"] {
      expect since.outgoing_calls("MAIL {other}@example.com").is_empty()
    }
  })
}
