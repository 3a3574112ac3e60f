// What the server does when the record is long, or a member sends too much.
import calls { Edit, Seen }
import tasks
import server/backend { fake_user }
import server/scenarios { wait }
import ../share/ballot { Ballot }
import ../share/terms { Terms }
import ./drafts
import ./funds
import ./main { play }
import ./proposal { Ending, Opening, Proposal, Voter }
import ./proposals
import ./state { Person, State }
import ./voting
import ./helpers/accounts { joined }
import ./helpers/actions { declare_for, drafted, opened, seated, voted }

// Ann has voted on each of these, and every other one has passed. Their words take 8.8 MB.
fn long_record() -> State {
  var db = State {}, roll = Map<Text, Voter>()
  db.people.put("ann", Person { name: "Ann", is_seated: true })
  roll["ann"] = Voter { name: "Ann", employer: none }
  terms = Terms { title: "Sprint", amount: 1, details: "😀".repeat(10_000) }
  for number in 1..=200 {
    var saved = Proposal {
      opening: Opening { terms, proposer_id: "ann", at: Moment.epoch(), roll },
    }

    saved.ballots["ann"] = Ballot { choice: :yes, reason: "😀".repeat(1_000) }
    if number % 2 == 0 {
      saved.ending = Ending { outcome: :passed, by_id: "admin", at: Moment.epoch(), note: "" }
    }

    db.proposals.put(number, saved)
  }

  db
}

// A request may use 256 MiB and no proposal is ever removed, so one that held them all would one
// day fail for good.
test "no query holds every proposal's words at once" {
  (db, ann, now) = (long_record(), fake_user("ann"), Moment.epoch())
  limits = tasks.Limits { memory: 2 << 20 }
  expect match each("ledger", "balance", "list", "open_votes_of", "waiting_for_me") {
    "ledger" => tasks.isolated(limits: limits, () => funds.ledger(db).size) == 100
    "balance" => tasks.isolated(limits: limits, () => funds.balance(db).approved) == 100
    "list" => tasks.isolated(limits: limits, () => proposals.list(db, now).size) == 200
    "open_votes_of" => tasks.isolated(limits: limits, () => db.open_votes_of("ann").size) == 100
    else => tasks.isolated(limits: limits, () => proposals.waiting_for_me(ann, db, now).size) == 0
  }
}

test "a member keeps 100 drafts and no more, and can still work on those" with scenarios {
  set_time_limit(2m)
  play(() => {
    (ann, bo, terms) = (joined("ann"), joined("bo"), Terms { title: "Sprint", amount: 500 })
    first = drafted(ann, terms)
    for _ in 1..100 { _ = drafted(ann, terms) }
    expect drafted(ann, terms) fails e and e.message.contains("100 drafts")
    _ = drafted(bo, terms)

    _ = ann.send(Server.drafts.change(first.id, Edit.of(terms, terms)))
    ann.send(Server.drafts.delete(Seen.of(first)))
    _ = drafted(ann, terms)
  })
}

test "a member declares 20 times in a day, and then has to wait for the next" with scenarios {
  set_time_limit(2m)
  play(() => {
    ann = joined("ann")
    for i in 1..=20 { declare_for(ann, "Firm {i}") }
    wait(23h)
    expect declare_for(ann, "Acme") fails e and e.message.contains("20 declarations")
    _ = seated("bo", "Acme")

    wait(1h)
    declare_for(ann, "Acme")
  })
}

test "a member opens a budget of 100 items in a day, and then has to wait for the next"
    with scenarios {
  set_time_limit(2m)
  play(() => {
    ann = seated("ann", none)
    for _ in 0..100 { _ = opened(ann) }
    ann.send(Server.voting.withdraw(1, ""))  // It stays on the record, so it still counts.
    wait(23h)
    opening = Server.voting.open(Seen.of(drafted(ann, Terms { title: "Sprint", amount: 500 })))
    expect ann.send(opening) fails e and e.message.contains("100 votes")
    voted(ann, 100, :yes)
    expect opened(seated("bo", none)) == 101

    wait(1h)
    expect ann.send(opening) == 102
  })
}
