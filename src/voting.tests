import test_tabs { css, open_tab }
import time
import server/scenarios { anonymous, wait }
import ../share/terms { Terms }
import ./main { play }
import ./people
import ./proposals
import ./helpers/accounts { disable, id_of, invited, joined, sign_in_by_form, signed_in }
import ./helpers/actions {
  all_voted, closed, declare_for, drafted, opened, opened_with, seated, voted,
}
import ./helpers/councils { Cast, council_of_five, council_of_seven, four_colleagues_at }
import ./helpers/screens { prompts, totals }

with scenarios

// ## Opening

test "a member opens their draft, and a visitor sees it with its roll" with test_tabs {
  play(() => {
    ann = seated("ann", none)
    _ = (seated("bo", "Acme"), seated("cy", none), seated("di", "ACME Inc."), joined("ed"))
    draft = drafted(ann, Terms { title: "Sprint", amount: 500 })
    tab = ann.open_tab("/drafts/{draft.id}")
    expect tab.has_text(css(".alert"), "Yet to declare, and so unable to vote on this: ed.")
    tab.click("Open the vote")
    expect tab.address() == "/proposals/1" and ann.send(Server.drafts.mine()).is_empty()

    visitor = open_tab("/proposals/1", browser: "visitor")
    expect visitor.texts(css("h1")) == ["Sprint"] and visitor.texts(css(".amount")) == ["$500"]
    expect visitor.texts(css(".delegation h3")) == ["Acme", "No employer", "No employer"]
    expect visitor.texts(css(".voter")) == ["bo", "di", "ann", "cy"]
  })
}

test "the roll leaves out someone who has left the council" {
  play(() => {
    (ann, (bo, bo_id)) = (seated("ann", "Acme"), invited("bo"))
    declare_for(bo, "Birch")
    signed_in("admin").send(Server.people.set_disabled(bo_id, true))
    expect anonymous().send(Server.proposals.one(opened(ann))).delegations.size == 1
  })
}

test "a draft opens only once, for its author, after they've declared, and as they saw it" {
  play(() => {
    (ann, bo) = (joined("ann"), seated("bo", none))
    draft = drafted(ann, Terms { title: "Sprint", amount: 500 })
    opening = Server.voting.open(Seen.of(draft))
    expect bo.send(opening) fails e and e.kind is :not_found
    expect ann.send(opening) fails e and e.message.contains("Declare your employer")

    declare_for(ann, none)
    as_it_was = OwnDraft { ..draft, terms: Terms { title: "Sprint", amount: 50 } }
    expect ann.send(Server.voting.open(Seen.of(as_it_was))) fails e
      and e.code == "changed_elsewhere"
    expect ann.send(opening) == 1
    expect ann.send(opening) fails e and e.kind is :not_found
  })
}

test "a draft can't be opened after its date has passed" {
  play(() => {
    ann = seated("ann", none)
    draft =
      drafted(ann, Terms { title: "Sprint", amount: 500, vote_by: time.Date.parse("2027-03-01") })
    wait(28h)
    expect ann.send(Server.voting.open(Seen.of(draft))) fails e
      and e.message.contains("already passed")
  })
}

test "an address with no proposal says so" with test_tabs {
  play(() => {
    expect open_tab("/proposals/7").is_visible("There's no proposal with that number.")
  })
}

// ## Ballots

test "a member casts a ballot and changes it, while a visitor watches" with test_tabs {
  play(() => {
    (ann, bo) = (seated("ann", "Acme"), seated("bo", "Acme"))
    _ = opened(ann)
    (tab, visitor) = (bo.open_tab("/proposals/1"), open_tab("/proposals/1", browser: "visitor"))
    tab.click("Cast your ballot")
    expect tab.is_visible("Choose Yes, No or Abstain.")
    tab.click("Yes")
    tab.click("Cast your ballot")
    expect tab.texts(css(".choice")) == ["Not voted", "Yes"]

    tab.click("No")
    tab.type("Your reason (optional)", "Too costly.")
    tab.click("Change your ballot")
    wait(5s)
    expect visitor.texts(css(".choice")) == ["Not voted", "No"]
    expect visitor.texts(css("q")) == ["Too costly."] and not visitor.is_visible("Your ballot")
  })
}

test "signing in from a proposal leads back to its ballot" with test_tabs {
  play(() => {
    tab = open_tab("/proposals/{opened(seated("ann", none))}")
    tab.click("Sign in to vote")
    sign_in_by_form(tab, "ann", "a-password")
    expect tab.address() == "/proposals/1" and tab.is_visible("Your ballot")

    tab.click("Your account")
    tab.click("Sign out")
    expect tab.is_visible("Sign in") and not tab.is_visible("Needs your vote")
  })
}

test "a visitor, an administrator and a latecomer can't vote" with test_tabs {
  play(() => {
    (ann, bo) = (seated("ann", "Acme"), joined("bo"))
    number = opened(ann)
    declare_for(bo, "Birch")
    expect voted(anonymous(), number, :yes) fails e and e.kind is :signed_out
    for outsider in [signed_in("admin"), bo, seated("cy", none)] {
      expect not outsider.open_tab("/proposals/1").is_visible("Your ballot")
      expect voted(outsider, number, :yes) fails e and e.kind is :forbidden
    }
  })
}

test "a member who becomes an administrator keeps their ballot, but can't vote again" {
  play(() => {
    (bo, bo_id) = invited("bo")
    declare_for(bo, none)
    voted(bo, opened(bo), :yes)
    signed_in("admin").send(Server.people.set_role(bo_id, :admin))
    expect voted(bo, 1, :no) fails e and e.message == "Only steering members can vote."
    expect bo.send(Server.proposals.one(1)).delegations[0].rows[0].ballot?.choice == :yes
  })
}

test "a ballot that arrives late doesn't undo a newer one" {
  play(() => {
    ann = seated("ann", none)
    voted(ann, opened(ann), :no)
    late = Server.voting.vote(1, Edit.of(none, some(Ballot { choice: :yes })))
    expect ann.send(late) fails e and e.code == "changed_elsewhere"
  })
}

// ## Ending

test "a majority from one employer only ties once it's capped, and so fails" with test_tabs {
  play(() => {
    members = council_of_seven()
    all_voted(members, opened(members[0]), [:yes, :yes, :yes, :yes, :no, :no])
    tab = signed_in("admin").open_tab("/proposals/1")
    expect tab.is_visible("Yet to vote: gus.")
    tab.type("Note for the record (optional)", "Closed at the March meeting.")
    tab.click("Close the vote")
    expect tab.is_visible("Close this vote as failed?")
    tab.click("Close it for good")

    for leaver in members[..3] { declare_for(leaver, none) }
    visitor = open_tab("/proposals/1", browser: "visitor")
    expect totals(visitor) == ["4", "2", "2", "2"]
    expect visitor.texts(css(".verdict"))
      == ["It tied, and so failed. The cap makes the difference: by head count it would pass."]
    expect visitor.is_visible("Failed") and visitor.is_visible("Closed at the March meeting.")
  })
}

test "three unrelated members pass a proposal over four colleagues" with test_tabs {
  play(() => {
    members = council_of_seven()
    all_voted(members, opened(members[6]), [:no, :no, :no, :no, :yes, :yes, :yes])
    closed(signed_in("admin"), 1)
    expect open_tab("/proposals/1").texts(css(".verdict"))
      == ["It passed. The cap makes the difference: by head count it would fail."]
  })
}

test "a ballot that's cast while the administrator is confirming stops the close" with test_tabs {
  play(() => {
    (ann, bo) = (seated("ann", none), seated("bo", none))
    voted(seated("cy", none), opened(ann), :abstain)
    voted(ann, 1, :yes)
    tab = signed_in("admin").open_tab("/proposals/1")
    tab.click("Close the vote")
    expect tab.is_visible("Close this vote as passed?")
    voted(bo, 1, :no)
    wait(each(0s, 5s))
    tab.click("Close it for good")
    expect tab.has_text(css("body"), "has changed since")
    expect ann.send(Server.proposals.one(1)).summary.status is :open

    tab.click("Close the vote")
    tab.click("Close it for good")
    expect tab.is_visible("Failed")
  })
}

test "only an administrator closes a vote, and only its proposer withdraws it" with test_tabs {
  play(() => {
    (ann, bo) = (seated("ann", none), seated("bo", none))
    tab = ann.open_tab("/proposals/{opened(ann)}")
    expect not tab.is_visible("Close the vote")
    expect closed(ann, 1) fails e and e.message == "Only an administrator can close a vote."
    for other in [bo, signed_in("admin")] {
      expect not other.open_tab("/proposals/1").is_visible("Withdraw your proposal")
      expect other.send(Server.voting.withdraw(1, "")) fails e and e.kind is :forbidden
    }

    tab.click("Withdraw your proposal")
    tab.type("Why (optional)", "A sponsor is paying.")
    tab.click("Withdraw")
    expect tab.has_text(css(".record"), "Withdrawn by ann")
      and tab.is_visible("A sponsor is paying.")
  })
}

test "an administrator on a proposal's roll has to leave its closing to another" with test_tabs {
  play(() => {
    (olga, members) = council_of_five()
    (ana, ben) = (members[0], members[1])
    for voter in members[..1] + members[2..] { voted(voter, 1, :yes) }
    if each(false, true) { voted(ben, 1, :no) }
    olga.send(Server.people.set_role(id_of(olga, "Ben"), :admin))
    expect prompts(olga) == ["Ready to close"] and prompts(ben).is_empty()

    reason = "You're on this proposal's roll, so another administrator has to close it."
    tab = ben.open_tab("/proposals/1")
    expect tab.texts(css("aside .alert")) == [reason] and not tab.is_visible("Close the vote")
    expect not ana.open_tab("/proposals/1").is_visible(reason)
    expect closed(ben, 1) fails e and e.kind is :forbidden and e.message == reason

    closed(olga, 1)
    closed(ben, opened(ana))
    expect ana.send(Server.proposals.list()).map(summary => (summary.status, summary.ended?.by))
      == [(:no_quorum, "Ben"), (:passed, "Olga")]
  })
}

test "a proposer who is made an administrator can't close their vote, but can withdraw it"
    with test_tabs {
  play(() => {
    Cast { olga, ana, .. } = four_colleagues_at("Acme")
    _ = opened(ana)
    olga.send(Server.people.set_role(id_of(olga, "Ana"), :admin))
    tab = ana.open_tab("/proposals/1")
    expect tab.texts(css("aside .alert"))
      == ["You're on this proposal's roll, so another administrator has to close it."]
    tab.click("Withdraw your proposal")
    tab.click("Withdraw")
    expect tab.texts(css(".status-badge")) == ["Withdrawn"]
  })
}

test "a proposer can withdraw until someone else casts a ballot, even an abstention"
    with test_tabs {
  play(() => {
    (olga, members) = council_of_five()
    (ana, ben) = (members[0], members[1])
    voted(ana, 1, :yes)
    ana.send(Server.voting.withdraw(1, ""))
    expect ana.send(Server.proposals.one(1)).summary.status is :withdrawn

    // Her request is on its way when Ben's ballot arrives.
    tab = ana.open_tab("/proposals/{opened(ana)}")
    tab.click("Withdraw your proposal")
    tab.set_network(:late_request(5s))
    tab.click("Withdraw")
    voted(ben, 2, :abstain)
    wait(10s)
    reason =
      "You can't withdraw it, since someone else has cast a ballot. It's the council's decision."
    expect tab.texts(css("aside .alert")) == [reason]
      and not tab.is_visible("Withdraw your proposal")
    expect not ben.open_tab("/proposals/2").is_visible(reason)

    disable(olga, "Ben")
    expect ana.send(Server.voting.withdraw(2, "")) fails e
      and e.kind is :forbidden
      and e.message == reason
    closed(olga, 2)
    wait(5s)
    expect tab.is_visible("No quorum") and totals(tab) == ["0", "0", "0", "0"]
  })
}

test "nothing more can be done to a vote that has ended" {
  play(() => {
    (ann, admin) = (seated("ann", none), signed_in("admin"))
    voted(ann, opened(ann), :yes)
    if each(true, false) { closed(admin, 1) } else { ann.send(Server.voting.withdraw(1, "")) }
    too_late = "This vote has already ended."
    expect voted(ann, 1, :no) fails e and e.message == too_late
    expect closed(admin, 1) fails e and e.message == too_late
    expect ann.send(Server.voting.withdraw(1, "")) fails e and e.message == too_late
  })
}

test "a vote stays open after its date, until it's closed" with test_tabs {
  play(() => {
    ann = seated("ann", none)
    terms = Terms { title: "Sprint", amount: 500, vote_by: time.Date.parse("2027-03-01") }
    _ = opened_with(ann, terms)
    expect not ann.send(Server.proposals.one(1)).summary.is_overdue
    early = open_tab("/proposals/1")
    expect early.is_visible("0 of 1 voted · Vote by Mar 1, 2027")
    early.close()

    wait(28h)
    expect signed_in("admin").send(Server.proposals.waiting_for_me()) == [1]
    voted(ann, 1, :yes)
    expect open_tab("/proposals/1").is_visible("1 of 1 voted · Ballots were due Mar 1, 2027")
  })
}

test "a vote with no ballots has no quorum, and one with only abstentions fails" with test_tabs {
  play(() => {
    members = [seated("ann", none), seated("bo", none)]
    closed(signed_in("admin"), opened(members[0]))
    expect open_tab("/proposals/1").is_visible("It closed without a quorum, so it spends nothing.")
    all_voted(members, opened(members[0]), [:abstain, :abstain])
    closed(signed_in("admin"), 2)
    expect open_tab("/proposals/2").is_visible("It failed, since nobody voted for it.")
  })
}
