import calls { Edit, Seen }
import time
import server/access_test { Customer }
import server/scenarios { TestClient, anonymous }
import server/two_worlds
import ../share/terms { Terms }
import ./drafts
import ./links
import ./main { play }
import ./people
import ./voting
import ./helpers/accounts { invited, joined, signed_in }
import ./helpers/actions { declare_for, drafted, opened, seated, voted }

// This finds each export by itself, and fails if a member can see or change what's another's, or
// use what's only for administrators. What's listed as shared is public on purpose.
test "each route keeps users apart" with scenarios {
  set_time_limit(5m)
  access_test.run(play, set_up_users, [
    :shared("/_calls/reset/*"),
    :shared_reply("/_calls/council/members"),
    :shared_reply("/_calls/council/history"),
    // Its figures come from the public council. The last test here covers the draft itself.
    :shared_reply("/_calls/drafts/outlook"),
    :shared_reply("/_calls/funds/balance"),
    :shared_reply("/_calls/funds/ledger"),
    :shared_reply("/_calls/links/standing"),
    :shared_reply("/_calls/links/history"),
    :shared_reply("/_calls/payees/members"),
    :shared("/_calls/proposals/*"),
    :shared("/_calls/seats/*"),
    // Members vote on each other's proposals. `State.rules` keeps their ballots apart.
    :shared("/_calls/voting/vote"),
  ])
}

// The test above lets a `:shared` route send anything. This one plays a scene twice, changing only
// a secret, and fails if any route then sends an outsider something different.
test "only an administrator can tell what a member's email address is" with scenarios {
  set_time_limit(5m)
  two_worlds.run(play, worlds => {
    (admin, (bo, _)) = (signed_in("admin"), invited("bo"))
    _ = worlds.secretly_either(
      owner: admin,
      outsiders: [bo, anonymous()],
      () => admin.post_call(Server.people.invite("Ann", "ann@example.com", :member)),
      () => admin.post_call(Server.people.invite("Ann", "amy@example.com", :member)),
    )

    admin.send(Server.links.make("Acme", "Birch"))

    // This puts Ann on the public record of seats.
    ann = admin.send(Server.people.list()).first_where(it => it.name == "Ann") else panic("invited")
    admin.send(Server.people.set_disabled(ann.id, true))
    take_part(bo)
  })
}

test "nobody else can tell what a draft says" with scenarios {
  set_time_limit(5m)
  two_worlds.run(play, worlds => {
    (ann, bo) = (joined("ann"), joined("bo"))
    _ = worlds.secretly_either(
      owner: ann,
      outsiders: [bo, signed_in("admin"), anonymous()],
      () => ann.post_call(Server.drafts.add(Terms { title: "Sprint", amount: 500 })),
      () => ann.post_call(Server.drafts.add(Terms { title: "Summit", amount: 900 })),
    )

    take_part(bo)
  })
}

// The tests above make up each write one input at a time, so they seldom get past a Seen or an
// Edit. This sends those writes, and reaches the refusals that lie behind them.
fn take_part(member: TestClient) {
  expect declare_for(member, "???") fails e and e.kind is :invalid
  declare_for(member, none)
  declare_for(member, "Acme")

  late =
    drafted(member, Terms { title: "Logo", amount: 30, vote_by: time.Date.parse("2020-01-01") })
  expect member.send(Server.voting.open(Seen.of(late))) fails e and e.kind is :invalid
  _ = member.send(Server.drafts.change(late.id, Edit.of(late.terms, late.terms)))
  member.send(Server.drafts.delete(Seen.of(late)))

  number = opened(member)
  expect member.send(Server.voting.vote(number, Edit.of(none, none))) fails e and e.kind is :invalid
  voted(member, number, :yes)
  member.send(Server.voting.withdraw(number, ""))
  expect voted(member, number, :no) fails e and e.kind is :forbidden
}

// This is called for each of two users, on one server. If the test can't make an export work, it
// prints a line to add here, and a release waits for that.
fn set_up_users(name: Str) -> Customer {
  (user, signed_out, admin) =
    (seated(name, "{name} labs"), joined("old-{name}"), signed_in("admin"))
  expect signed_out.post("/_calls/sign_out", "").status() == 204
  (leaver, leaver_id) = invited("left-{name}")
  for author in [copy user, copy leaver] {
    _ = drafted(author, Terms { title: "{name} sprint", amount: 500 })
  }

  Customer {
    people: [user],
    staff: [copy admin],
    staff_only: [
      "/_calls/people/*", "/_calls/voting/close", "/_calls/funds/record",
      "/_calls/funds/strike_out", "/_calls/links/make", "/_calls/links/remove",
    ],
    refused: [(signed_out, "/_calls/account/my_name")],
    leavers: [(leaver, admin.new_call(Server.people.set_disabled(leaver_id, true)))],
  }
}
