// Scenes run the real main on a simulated network, disk and clock.
import calls { Edit, ExportCall, Seen }
import tasks
import test_tabs
import server/scenarios { TestClient, anonymous, kill, start, wait }
import ../share/ballot { Ballot, Choice }
import ../share/tally { Bloc }
import ../share/terms { Terms }
import ./drafts
import ./funds
import ./proposals { Status }
import ./seats
import ./voting
import ./helpers/accounts { invited, signed_in }
import ./helpers/actions { closed, drafted, opened, seated, seen_by, voted }
import ./helpers/councils { council_of_seven }
import ./helpers/sample { sample_project }

// Starts the server and runs a scene. The other shared helpers are in src/helpers/, but this is
// where `stet eval` looks for this one.
pub fn play(scene: fn()) {
  settings: [Str] = [
    "ADMIN_EMAIL=admin@example.com",
    "ADMIN_PASSWORD=a-password",
    "SMTP={scenarios.mail_relay_address("smtp")}",
    "MAIL_FROM=app@example.com",
    "SITE_URL=https://app.example",
  ]

  scenarios.run(main, settings: settings, scene)
}

test "the whole record survives a crash, and an open vote can then be closed" with scenarios {
  set_time_limit(2m)
  play(() => {
    _ = sample_project()
    record = anonymous().send(Server.proposals.list())
    kill()
    start([])
    expect record.size == 5 and anonymous().send(Server.proposals.list()) == record
    closed(signed_in("admin"), 4)
    expect anonymous().send(Server.proposals.one(4)).summary.status is :failed
  })
}

test "ballots that are cast at the same moment all count" with scenarios {
  set_time_limit(2m)
  play(() => {
    members = council_of_seven()
    yes = Server.voting.vote(opened(members[0]), Edit.of(none, some(Ballot { choice: :yes })))
    _ = simulate(only: [], () => tasks.map_index(5, i => members[i].post_call(yes)))
    expect anonymous().send(Server.proposals.one(1)).summary.blocs
      == [Bloc { yes: 4 }, Bloc { yes: 1 }, Bloc {}, Bloc {}]
  })
}

// If the ending wins, the vote has that `status` and just its `earlier_ballots`. If the ballot
// wins, it's counted, and the ending gets that `refusal`.
data Expected { status: Status, earlier_ballots: Int, refusal: Text }

// Sends a call that ends proposal 1 at the same moment as the voter's first ballot.
fn race_with_ballot(
  sender: TestClient,
  ending: ExportCall<()>,
  voter: TestClient,
  choice: Choice,
  expected: Expected,
) {
  voting = Server.voting.vote(1, Edit.of(none, some(Ballot { choice })))
  replies = simulate(only: [], () => tasks.map_index(2, i => {
    if i == 0 { sender.post_call(ending) } else { voter.post_call(voting) }
  }))

  summary = voter.send(Server.proposals.one(1)).summary
  if replies[0].status() == 200 {
    expect replies[1].contains("already ended")
      and summary.status == expected.status
      and summary.ballots == expected.earlier_ballots
  } else {
    expect replies[0].contains(expected.refusal)
      and summary.status is :open
      and summary.ballots == expected.earlier_ballots + 1
  }
}

test "when a deciding ballot races the close, one of them is refused" with scenarios {
  set_time_limit(2m)
  play(() => {
    (ann, bo, admin) = (seated("ann", none), seated("bo", none), signed_in("admin"))
    voted(seated("cy", none), opened(ann), :abstain)
    voted(ann, 1, :yes)
    closing = Server.voting.close(1, seen_by(admin, 1), "")
    expected = Expected { status: :passed, earlier_ballots: 2, refusal: "changed_elsewhere" }
    race_with_ballot(admin, closing, bo, :no, expected)
  })
}

test "when the abstention that makes a quorum races the close, one of them is refused"
    with scenarios {
  set_time_limit(2m)
  play(() => {
    (ann, bo, admin) = (seated("ann", none), seated("bo", none), signed_in("admin"))
    voted(ann, opened(ann), :yes)
    closing = Server.voting.close(1, seen_by(admin, 1), "")
    expected = Expected { status: :no_quorum, earlier_ballots: 1, refusal: "changed_elsewhere" }
    race_with_ballot(admin, closing, bo, :abstain, expected)
  })
}

test "when a first ballot races a withdrawal, one of them is refused" with scenarios {
  set_time_limit(2m)
  play(() => {
    (ann, bo) = (seated("ann", none), seated("bo", none))
    withdrawing = Server.voting.withdraw(opened(ann), "")
    expected = Expected { status: :withdrawn, earlier_ballots: 0, refusal: "someone else has cast" }
    race_with_ballot(ann, withdrawing, bo, :no, expected)
  })
}

test "when two administrators take away a seat at the same moment, it has one entry"
    with scenarios {
  set_time_limit(2m)
  play(() => {
    admins = [signed_in("admin"), invited("olga", :admin).0]
    disabling = Server.people.set_disabled(invited("bo").1, true)
    replies = simulate(only: [], () => tasks.map_index(2, i => admins[i].post_call(disabling)))
    expect replies.all(reply => reply.status() == 200)
    expect anonymous().send(Server.seats.history()).map(entry => (entry.member, entry.is_given))
      == [("bo", false)]
  })
}

test "a draft opens once, even if the server crashes or its disk fails" with scenarios {
  set_time_limit(5m)
  play(() => {
    ann = seated("ann", none)
    opening = Server.voting.open(Seen.of(drafted(ann, Terms { title: "Sprint", amount: 500 })))
    same_call = ann.with_header("idempotency-key", "first-opening")
    _ = simulate(() => same_call.post_call(opening))
    expect same_call.send(opening) == 1
    expect ann.send(Server.proposals.list()).size == 1 and ann.send(Server.drafts.mine()).is_empty()
  })
}

test "a ballot and an income are each saved once, whatever the network does"
    with scenarios, test_tabs {
  set_time_limit(2m)
  play(() => {
    ann = seated("ann", none)
    (voter, office) =
      (ann.open_tab("/proposals/{opened(ann)}"), signed_in("admin").open_tab("/funds"))
    voter.click("Yes")
    office.type("Where it came from", "Grant")
    office.type("Amount in US dollars", "500")
    voter.set_network(each(:lost_request(1), :lost_reply(1), :repeat(5s)))
    voter.click("Cast your ballot")
    office.set_network(each(:lost_request(1), :lost_reply(1), :repeat(5s)))
    office.click("Record it")
    wait(45s)
    expect voter.is_visible("1 of 1 voted") and voter.is_visible("Change your ballot")
    expect ann.send(Server.funds.balance()).received == 500
  })
}
