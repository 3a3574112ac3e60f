// These tests break each rule in `State.rules` on purpose. The mutations never do, so nothing else
// would notice if a rule were weakened or removed.
import ../share/ballot { Ballot, Choice }
import ./council

// Ann and Bo both work for Acme. Ann has a draft, and has opened proposal 1, which she has voted
// for, and which is too old to need a quorum. Bo's proposal 9 has ended. Cy was once given a seat,
// but hasn't declared. Two names that nobody has declared are linked.
fn sample_state() -> State {
  var sample = State {}
  for id in ["ann", "bo", "cy"] { sample.people.put(id, Person { name: id, is_seated: true }) }
  sample.people.put("admin", Person { name: "Olga", is_seated: false })
  sample.seat_changes.put(1, SeatChange { ..seat_lost("cy", []), is_given: true })
  sample.declarations.put("ann", [declared("Acme")])
  sample.declarations.put("bo", [declared("Birch"), declared("Acme")])
  sample.drafts.put(("ann", "1"), Private("ann", sprint()))
  var first = proposed_by("ann")
  first.opening.needs_quorum = false
  first.ballots["ann"] = Ballot { choice: :yes }
  sample.proposals.put(1, first)
  sample.proposals.put(9, Proposal { ..proposed_by("bo"), ending: ended(:no_quorum) })
  sample.income.put("1", grant(500))
  sample.links.put(1, elm_and("Fir"))
  sample.link_changes.put(1, link_made(1, elm_and("Fir")))
  sample
}

fn declared(name: Str) -> Declaration {
  Declaration { employer: employers.named(name), at: Moment.epoch() }
}

fn ended(outcome: proposal.Outcome) -> proposal.Ending {
  proposal.Ending { outcome, by_id: "admin", at: Moment.epoch(), note: "" }
}

fn seat_lost(id: Str, open_votes: List<Int>) -> SeatChange {
  SeatChange {
    member_id: id,
    member_name: id,
    is_given: false,
    by_id: "admin",
    by_name: "Olga",
    at: Moment.epoch(),
    open_votes,
  }
}

fn elm_and(second: Str) -> Link { Link { first: "Elm", second } }

fn link_made(link_id: Int, link: Link) -> LinkChange {
  LinkChange { link_id, link, is_made: true, by_id: "admin", by_name: "Olga", at: Moment.epoch() }
}

fn grant(amount: Amount) -> Income { Income { source: "Grant", amount, at: Moment.epoch() } }

fn sprint() -> Terms { Terms { title: "Sprint", amount: 500 } }

fn proposed_by(proposer_id: Str) -> Proposal {
  var roll = Map<Text, Voter>()
  for id in ["ann", "bo"] {
    roll[id] = Voter { name: id, employer: employers.named("Acme") }
  }

  Proposal {
    opening: proposal.Opening {
      terms: sprint(),
      proposer_id,
      at: Moment.epoch(),
      roll,
      needs_quorum: true,
    },
  }
}

// Returns whether the rules let `user_id` make this edit. The administrator's id is "admin".
fn is_allowed(user_id: Str, make_edit: fn(edit State)) -> Bool {
  broken_rule(user_id, if user_id == "admin" { :admin } else { :member }, make_edit) is none
}

fn broken_rule(user_id: Str, role: Role, make_edit: fn(edit State)) -> Text? {
  before = sample_state()
  var after = copy before, tx = saved_state.fake_tx(user_id, Moment.epoch(), role.rank())
  make_edit(edit after)
  saved_state.run_rules(before, after, edit tx)
  "{(try tx.broken_rule).text()}"
}

fn may_edit_proposal(user_id: Str, make_edit: fn(edit Proposal)) -> Bool {
  is_allowed(user_id, db => { _ = db.proposals.update(1, make_edit) })
}

test "only an administrator gives out seats" {
  newcomer = Person { name: "Zed", is_seated: true }
  expect is_allowed("admin", db => db.people.put("zed", newcomer))
  expect not is_allowed(each("ann", "zed"), db => db.people.put("zed", newcomer))
  expect not is_allowed("ann", db => db.people.remove("bo"))
}

test "no account is given a name that another has" {
  (id, name) = (each("zed", "cy"), each<UserName>("Olga", " ANN\t", "Ann B"))
  expected: Text? = if name == "Ann B" {
    none
  } else {
    "no account is given a name that another has"
  }

  expect broken_rule("admin", :admin, db => db.people.put(id, Person { name, is_seated: true }))
    == expected
  expect not is_allowed("admin", db => {
    for new_id in ["yan", "zed"] {
      db.people.put(new_id, Person { name: "Zed", is_seated: true })
    }
  })
}

test "people's names are compared without their case or extra spaces, but with all else" {
  expect is_same_name("Zoë Strauß", each(" zoë  strauß ", "ZOË STRAUSS", "Zoe\u{308}\u{a0}Strauß"))
  expect not is_same_name("Zoë Strauß", each("Zoe Strauß", "ZoëStrauß", "Zoë Strauß 2", "Zoë"))
}

test "each seat follows its account" {
  (role, is_disabled, is_seated) = (each(Role.member, :admin), each(true, false), each(true, false))
  var tx = saved_state.fake_tx("admin", Moment.epoch(), Role.admin.rank()), after = State {}
  id = copy members.add_account(edit tx, "zed", members.no_password(), database).id
  members.set_role(edit tx, id, role.rank(), members.allowed_by_app(), database)
  if is_disabled {
    members.disable(edit tx, id, members.allowed_by_app(), database)
  }

  after.people.put(id, Person { name: "Zed", is_seated })
  saved_state.run_rules(State {}, after, edit tx)
  expect (tx.broken_rule is none) == (is_seated == (role is :member and not is_disabled))
}

// Returns the rule that the administrator breaks by taking those seats and adding that entry.
fn rule_against_unseating(ids: [Text], entry: SeatChange?) -> Text? {
  broken_rule("admin", :admin, db => {
    for id in ids { db.people.put(id, Person { name: id, is_seated: false }) }
    if entry is some(added) { db.seat_changes.put(2, added) }
  })
}

test "a seat that's lost or given goes on the record" {
  rule = "a seat that's lost or given goes on the record"
  expect rule_against_unseating(["bo"], seat_lost("bo", [1])) is none
  expect rule_against_unseating(["bo"], none) == rule
  expect rule_against_unseating(["ann", "bo"], seat_lost("bo", [1])) == rule
  expect broken_rule("admin", :admin, db => db.people.remove("bo")) == rule

  var unseated = sample_state()
  unseated.people.put("cy", Person { name: "cy", is_seated: false })
  expect not changes.records_seat(unseated, sample_state(), "cy")
}

test "only someone who has neither accepted nor declared counts as invited" {
  (id, invited) = (each("bo", "cy"), each(true, false))
  account = members.Member { id, name: "{id}@example.com", role: 0, invited }
  expect changes.is_invitation(sample_state(), account, id) == (invited and id == "cy")
}

test "an entry about a seat is true, and never changes" {
  (rule, right) = ("an entry about a seat is true, and never changes", seat_lost("bo", [1]))
  wrong: List<SeatChange> = [
    SeatChange { ..right, is_given: true },
    SeatChange { ..right, member_name: "ann" },
    SeatChange { ..right, by_id: "ann" },
    SeatChange { ..right, by_name: "ann" },
    SeatChange { ..right, at: Moment.epoch() - 1s },
    SeatChange { ..right, open_votes: [] },
    SeatChange { ..right, open_votes: [1, 9] },
  ]

  for entry in wrong { expect rule_against_unseating(["bo"], entry) == rule }
  expect rule_against_unseating([], right) == rule
  expect rule_against_unseating([], SeatChange { ..right, is_given: true }) == rule
  expect broken_rule("admin", :admin, db => db.seat_changes.remove(1)) == rule
  expect broken_rule("admin", :admin, db => {
    db.people.put("bo", Person { name: "bo", is_seated: false })
    db.seat_changes.put(1, right)
  }) == rule
}

// Returns the rule that they break by saving or removing that link, and adding that entry.
fn rule_against_linking(user_id: Str, id: Int, link: Link?, entry: LinkChange?) -> Text? {
  broken_rule(user_id, if user_id == "admin" { :admin } else { :member }, db => {
    if link is some(made) { db.links.put(id, made) } else { db.links.remove(id) }
    if entry is some(added) { db.link_changes.put(2, added) }
  })
}

test "only an administrator makes or removes a link, and it goes on the record" {
  (id, link, entry) = each<(Int, Link?, LinkChange)>(
    (2, elm_and("Oak"), link_made(2, elm_and("Oak"))),
    (1, none, LinkChange { ..link_made(1, elm_and("Fir")), is_made: false }),
  )

  expect rule_against_linking("admin", id, link, entry) is none
  expect rule_against_linking("admin", id, link, none)
    == "a link that's made or removed goes on the record"
  expect rule_against_linking("ann", id, link, LinkChange { ..entry, by_id: "ann", by_name: "ann" })
    == "only an administrator makes or removes a link"
}

test "an entry about a link is true, and never changes" {
  (rule, right) = ("an entry about a link is true, and never changes", link_made(2, elm_and("Oak")))
  wrong: List<LinkChange> = [
    LinkChange { ..right, link: elm_and("Ash") },
    LinkChange { ..right, is_made: false },
    LinkChange { ..right, by_id: "ann" },
    LinkChange { ..right, by_name: "ann" },
    LinkChange { ..right, at: Moment.epoch() - 1s },
  ]

  for entry in wrong {
    expect rule_against_linking("admin", 2, right.link, entry) == rule
  }

  expect rule_against_linking("admin", 2, none, right) == rule
  expect rule_against_linking("admin", 1, right.link, link_made(1, right.link)) == rule
  expect broken_rule("admin", :admin, db => db.link_changes.remove(1)) == rule
  expect broken_rule("admin", :admin, db => {
    db.links.put(2, right.link)
    db.link_changes.put(1, right)
  }) == rule
}

test "no link changes or erases a declaration" {
  is_erased = each(false, true)
  expect not is_allowed("admin", db => {
    db.links.put(2, elm_and("Acme"))
    db.link_changes.put(2, link_made(2, elm_and("Acme")))
    if is_erased {
      db.declarations.remove("ann")
    } else {
      db.declarations.put("ann", [declared("Acme"), declared("Elm")])
    }
  })
}

test "an administrator doesn't declare, propose or vote, even one who was left with a seat" {
  rule = "an administrator doesn't declare, propose or vote"
  expect broken_rule("cy", :admin, db => db.declarations.put("cy", [declared("Birch")])) == rule
  expect broken_rule("bo", :admin, db => db.drafts.put(("bo", "2"), Private("bo", sprint())))
    == rule
  expect broken_rule("bo", :admin, db => db.proposals.put(2, proposed_by("bo"))) == rule
  expect broken_rule("bo", :admin, db => {
    _ = db.proposals.update(1, saved => { saved.ballots["bo"] = Ballot { choice: :yes } })
  }) == rule
}

test "only a member declares their own employer" {
  moved: List<Declaration> = [declared("Acme"), declared("Birch")]
  expect is_allowed("ann", db => db.declarations.put("ann", moved))
  expect not is_allowed(each("bo", "admin"), db => db.declarations.put("ann", moved))
  expect not is_allowed("admin", db => db.declarations.put("admin", moved))
}

test "every declaration stays on the record" {
  expect not is_allowed("ann", db => db.declarations.put("ann", [declared("Birch")]))
  expect not is_allowed("ann", db => db.declarations.remove("ann"))
}

test "only its author changes a draft" {
  expect is_allowed("ann", db => db.drafts.remove(("ann", "1")))
  expect not is_allowed(each("bo", "admin"), db => db.drafts.remove(("ann", "1")))
}

test "a member opens a proposal, with the current declarations" {
  expect is_allowed("bo", db => db.proposals.put(2, proposed_by("bo")))
  expect not is_allowed("bo", db => db.proposals.put(2, proposed_by("ann")))
  expect not is_allowed("admin", db => db.proposals.put(2, proposed_by("admin")))

  var outdated = proposed_by("bo")
  outdated.opening.roll["bo"] = Voter { name: "bo", employer: employers.named("Birch") }
  expect not is_allowed("bo", db => db.proposals.put(2, outdated))
}

// Ann and Bo both work for Acme, and Bo has just left Birch.
test "a proposal recuses just those who stand to gain" {
  (payee, recused, is_fair) = each<(Payee, List<(Text, Recusal)>, Bool)>(
    (:member("ann"), [("ann", :payee)], true),
    (:member("ann"), [], false),
    (:member("ann"), [("ann", :payee), ("bo", :payee)], false),
    (:member("cy"), [], false),
    (:organization("Birch"), [("bo", :former_employer("Birch"))], true),
    (:organization("Birch"), [], false),
    (:organization("Acme"), [("ann", :employer("Acme"))], false),
    (:unnamed, [("ann", :payee)], false),
  )

  var made = proposed_by("bo")
  made.opening.terms.payee = payee
  for (id, reason) in recused { made.opening.recusals[id] = reason }
  expected: Text? = if is_fair { none } else { "a proposal recuses just those who stand to gain" }
  expect broken_rule("bo", :member, db => db.proposals.put(2, made)) == expected

  made.opening.at += 1s
  expect not is_allowed("bo", db => db.proposals.put(2, made))
}

test "a recused member has no ballot" {
  var was = proposed_by("bo")
  was.opening.recusals["ann"] = :payee
  var now = copy was
  id = each("ann", "bo")
  now.ballots[id] = Ballot { choice: Choice.all[each(0..3)] }
  expect changes.votes_fairly(sample_state(), id, was, now) == (id == "bo")
  expect now.adds_up() == (id == "bo")
}

test "a proposal that opens needs a quorum" {
  var exempt = proposed_by("bo")
  exempt.opening.needs_quorum = false
  expect broken_rule("bo", :member, db => db.proposals.put(2, exempt))
    == "a proposal that opens needs a quorum"
}

test "a proposal groups its voters by the names that are shown" {
  var parted = proposed_by("bo")
  parted.opening.roll["bo"] = Voter { name: "bo", employer: stale_acme() }
  expect changes.keys_fit_names(proposed_by("bo").opening)
  expect not changes.keys_fit_names(parted.opening)
  expect not is_allowed("bo", db => db.proposals.put(2, parted))

  // A proposal from a release that made other keys can still be voted on.
  var before = sample_state(), tx = saved_state.fake_tx("bo", Moment.epoch(), Role.member.rank())
  before.proposals.put(2, parted)
  var after = copy before
  _ = after.proposals.update(2, saved => { saved.ballots["bo"] = Ballot { choice: :yes } })
  saved_state.run_rules(before, after, edit tx)
  expect tx.broken_rule is none
}

fn stale_acme() -> employers.Employer { employers.Employer { name: "Acme", key: "an older key" } }

test "a declaration with an older release's key is grouped by its name" {
  var db = sample_state()
  db.declarations.put("bo", [Declaration { employer: stale_acme(), at: Moment.epoch() }])
  expect db.current_roll() == proposed_by("bo").opening.roll
  expect council.members(db).groups
    == [council.Group { employer_names: ["Acme"], members: ["ann", "bo"] }]
}

// Ann works for Acme, and Bo for Birch.
test "a proposal opens with the links that stand" {
  (is_linked, is_grouped) = (each(false, true), each(false, true))
  link = Link { first: "Acme", second: "Birch" }
  var before = sample_state(), tx = saved_state.fake_tx("bo", Moment.epoch(), Role.member.rank())
  before.declarations.put("bo", [declared("Birch")])
  if is_linked { before.links.put(2, link) }
  var after = copy before, opening = before.opening_of(sprint(), "bo", Moment.epoch())
  opening.chains = chains.from_links(if is_grouped { [link] } else { [] })
  after.proposals.put(2, Proposal { opening })
  saved_state.run_rules(before, after, edit tx)
  expected: Text? = if is_linked == is_grouped {
    none
  } else {
    "a proposal opens with the links that stand"
  }

  expect tx.broken_rule.map(rule => Text("{rule.text()}")) == expected
}

test "a proposal keeps its terms, voters, employers and recusals" {
  user_id = each("ann", "admin")
  expect not may_edit_proposal(user_id, saved => { saved.opening.terms.amount = 5_000 })
  expect not may_edit_proposal(user_id, saved => {
    saved.opening.roll["ann"] = Voter { name: "ann", employer: none }
  })

  expect not may_edit_proposal(user_id, saved => { saved.opening.needs_quorum = true })
  expect not may_edit_proposal(user_id, saved => { saved.opening.terms.payee = :member("bo") })
  expect not may_edit_proposal(user_id, saved => { saved.opening.recusals["bo"] = :payee })
  expect not may_edit_proposal(user_id, saved => { saved.opening.chains.heads["acme"] = "elm" })
  expect not is_allowed(user_id, db => db.proposals.remove(1))
}

test "only a voter on the roll casts or changes their ballot" {
  no = Ballot { choice: :no }
  for id in ["ann", "bo"] {
    expect may_edit_proposal(id, saved => { saved.ballots[id] = no })
  }

  expect not may_edit_proposal("cy", saved => { saved.ballots["cy"] = no })
  expect not may_edit_proposal("admin", saved => { saved.ballots["bo"] = no })
  expect not may_edit_proposal("bo", saved => { saved.ballots["ann"] = no })
  expect not may_edit_proposal("bo", saved => { _ = saved.ballots.swap_remove("ann") })

  var stuffed = proposed_by("bo")
  stuffed.ballots["ann"] = no
  expect not is_allowed("bo", db => db.proposals.put(2, stuffed))
}

test "an administrator closes a vote by its quorum and capped count, or its proposer withdraws it" {
  expect may_edit_proposal("admin", saved => { saved.ending = ended(:passed) })
  expect may_edit_proposal("ann", saved => { saved.ending = ended(:withdrawn) })
  expect not may_edit_proposal("admin", saved => { saved.ending = ended(:failed) })
  expect not may_edit_proposal("admin", saved => { saved.ending = ended(:no_quorum) })
  expect not may_edit_proposal("ann", saved => { saved.ending = ended(:passed) })
  expect not may_edit_proposal(each("bo", "admin"), saved => { saved.ending = ended(:withdrawn) })
}

test "a vote with one employer's ballots alone can only be closed as having no quorum" {
  var was = proposed_by("bo")
  for id in ["ann", "bo"] { was.ballots[id] = Ballot { choice: :yes } }
  outcome = each(proposal.Outcome.passed, :failed, :no_quorum)
  now = Proposal { ..was, ending: ended(outcome) }
  expect changes.ends_fairly("admin", true, was, now) == (outcome is :no_quorum)
  expect now.adds_up() == (outcome is :no_quorum)
}

// Ann has voted, and Bo hasn't. Cy isn't on the roll.
test "nobody closes a vote whose roll they're on" {
  closer_id = each("ann", "bo", "cy")
  expected: Text? = if closer_id == "cy" {
    none
  } else {
    "nobody closes a vote whose roll they're on"
  }

  expect expected == broken_rule(closer_id, :admin, db => {
    _ = db.proposals.update(1, saved => { saved.ending = ended(:passed) })
  })
}

test "once another member has voted, only a closing ends a vote" {
  var before = sample_state(), tx = saved_state.fake_tx("ann", Moment.epoch(), Role.member.rank())
  ballot = Ballot { choice: Choice.all[each(0..3)] }
  _ = before.proposals.update(1, saved => { saved.ballots["bo"] = ballot })
  var after = copy before
  _ = after.proposals.update(1, saved => { saved.ending = ended(:withdrawn) })
  saved_state.run_rules(before, after, edit tx)
  expect tx.broken_rule.map(rule => Text("{rule.text()}"))
    == "once another member has voted, only a closing ends a vote"
}

test "a build doesn't start on a proposal whose ballots and result don't add up" {
  (voter_id, choice, outcome, adds_up) = each<(Text, Choice, proposal.Outcome, Bool)>(
    ("ann", :yes, :passed, true),
    ("ann", :no, :failed, true),
    ("ann", :yes, :withdrawn, true),
    ("ann", :yes, :failed, false),
    ("ann", :abstain, :passed, false),
    ("ann", :yes, :no_quorum, false),
    ("cy", :no, :failed, false),
  )

  var saved = Proposal { ..proposed_by("bo"), ending: ended(outcome) }, found = sample_state()
  saved.opening.needs_quorum = false
  saved.ballots[voter_id] = Ballot { choice }
  found.proposals.put(2, saved)
  expect changes.all_add_up(State {}, found) == adds_up
  expect changes.still_adds_up(proposed_by("bo"), saved) == adds_up
}

test "a vote that has ended never changes" {
  expect not is_allowed(each("bo", "admin"), db => db.proposals.put(9, proposed_by("bo")))
  expect not is_allowed("bo", db => {
    _ = db.proposals.update(9, saved => { saved.ballots["bo"] = Ballot { choice: :yes } })
  })
}

// Bo already has two declarations and one proposal, and Ann's don't count against him.
test "nobody adds more than their allowance" {
  extra = each(0, 1)
  expected: Text? = if extra == 0 { none } else { "nobody adds more than their allowance" }
  expect expected == broken_rule("bo", :member, db => {
    for i in 0..100 + extra { db.drafts.put(("bo", "{i}"), Private("bo", sprint())) }
  })

  expect expected == broken_rule("bo", :member, db => {
    _ = db.declarations.update("bo", all => { all.grow_by(18 + extra, declared("Acme")) })
  })

  expect expected == broken_rule("bo", :member, db => {
    for i in 0..99 + extra { db.proposals.put(10 + i, proposed_by("bo")) }
  })
}

test "only an administrator records income, and none is erased" {
  expect is_allowed("admin", db => db.income.put("2", grant(900)))
  expect is_allowed("admin", db => db.income.put("1", Income { ..grant(500), is_struck: true }))
  expect not is_allowed("ann", db => db.income.put("2", grant(900)))
  expect not is_allowed("admin", db => db.income.put("1", grant(900)))
  expect not is_allowed("admin", db => db.income.remove("1"))
}
