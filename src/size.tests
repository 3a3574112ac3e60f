// What the server does when the record is long, or a member sends too much.
import tasks
import server/backend { fake_user }
import ../share/ballot { Ballot }
import ../share/terms { Terms }
import ./funds
import ./proposal { Ending, Opening, Proposal, Voter }
import ./proposals
import ./state { Person, State }

// Ann has voted on each of these, and every other one has passed. Their words take 8.8 MB.
fn long_record() -> State {
  var db = State {}, roll = Map<Text, Voter>()
  db.people.put("ann", Person { name: "Ann", is_seated: true })
  roll["ann"] = Voter { name: "Ann", employer: none }
  terms = Terms { title: "Sprint", amount: 1, details: "😀".repeat(10_000) }
  for number in 1..=200 {
    var saved = Proposal {
      opening: Opening { terms, proposer_id: "ann", at: Moment.epoch(), roll },
    }

    saved.ballots["ann"] = Ballot { choice: :yes, reason: "😀".repeat(1_000) }
    if number % 2 == 0 {
      saved.ending = Ending { outcome: :passed, by_id: "admin", at: Moment.epoch(), note: "" }
    }

    db.proposals.put(number, saved)
  }

  db
}

// A request may use 256 MiB and no proposal is ever removed, so one that held them all would one
// day fail for good.
test "no query holds every proposal's words at once" {
  (db, ann, now) = (long_record(), fake_user("ann"), Moment.epoch())
  limits = tasks.Limits { memory: 2 << 20 }
  expect match each("ledger", "balance", "list", "waiting_for_me") {
    "ledger" => tasks.isolated(limits: limits, () => funds.ledger(db).size) == 100
    "balance" => tasks.isolated(limits: limits, () => funds.balance(db).approved) == 100
    "list" => tasks.isolated(limits: limits, () => proposals.list(db, now).size) == 200
    else => tasks.isolated(limits: limits, () => proposals.waiting_for_me(ann, db, now).size) == 0
  }
}
