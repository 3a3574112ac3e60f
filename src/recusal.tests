// Nobody votes on paying themselves or their employer.
import test_tabs { BrowserTab, css, open_tab }
import server/scenarios { TestClient, checkpoint, kill, start, wait }
import ../share/ballot { Choice }
import ../share/terms { Payee }
import ./main { play }
import ./people
import ./proposals
import ./helpers/accounts { disable, id_of, signed_in }
import ./helpers/actions {
  all_say_yes, all_voted, closed, declare_for, drafted, member_named, opened_paying, paying, seated,
  voted,
}
import ./helpers/councils { Cast, four_colleagues_at, four_groups }
import ./helpers/screens { attendance, prompts, quorum_on, recusals_on, seat_entries, totals }

with scenarios, test_tabs

fn reviewing(author: TestClient, payee: Payee) -> BrowserTab {
  author.open_tab("/drafts/{drafted(author, paying(payee)).id}")
}

const acme_three: List<Text> = [
  "The payee, Acme, is Ana's employer.",
  "The payee, Acme, is Ben's employer.",
  "The payee, Acme, is Cy's employer.",
]

test "an employer's people are recused from paying it, and the rest decide" {
  set_time_limit(2m)
  play(() => {
    Cast { olga, ana, ben, di, eve, fay, gus, .. } = four_groups()
    draft = reviewing(ana, :organization("ACME, Inc."))
    expect draft.texts(css(".prospects p"))
      == ["Would be recused: Ana, Ben, and Cy.", "A quorum needs 3 of 4, from at least 2 groups."]
    expect draft.texts(css(".prospects li")) == acme_three and draft.count(css(".alert")) == 0
    draft.click("Open the vote")
    draft.close()

    reason = "You're recused, since the payee was your employer when this opened."
    for choice in Choice.all {
      expect voted(ben, 1, choice) fails e and e.kind is :forbidden and e.message == reason
    }

    tab = ben.open_tab("/proposals/1")
    expect tab.texts(css("aside .alert")) == [reason] and not tab.is_visible("Your ballot")
    tab.close()

    all_voted([di, fay, gus], 1, [:yes, :yes, :no])
    expect quorum_on(1)
      == "Turnout: 3 of 4 votes in play. A quorum needs 3 of 4, from at least 2 groups. It has one."
    expect prompts(olga).is_empty() and attendance(olga, 1) == "Yet to vote: Eve."
    voted(eve, 1, :abstain)
    expect prompts(olga) == ["Ready to close"]

    olga.send(Server.people.set_role(id_of(olga, "Ben"), :admin))
    expect closed(ben, 1) fails e and e.message.contains("You're on this proposal's roll")
    expect attendance(olga, 1) == "Everyone who isn't recused has voted."
    closed(olga, 1)
    if each(false, true) {
      kill()
      start([])
    }

    visitor = open_tab("/proposals/1", browser: "visitor")
    expect visitor.is_visible("Passed") and totals(visitor) == ["2", "1", "2", "1"]
    expect visitor.texts(css(".turnout")) == ["4 of 4 voted, including 1 who abstained"]
    expect recusals_on(1) == acme_three and not visitor.is_visible("Not voted")
    expect quorum_on(1).starts_with("Turnout: 4 of 4")
    expect seat_entries("/proposals/1") == ["Olga took away Ben's seat"]
    expect open_tab("/funds").texts(css(".payee")) == ["Payee: ACME, Inc."]
  })
}

test "paying a member doesn't recuse their colleagues" {
  play(() => {
    Cast { olga, ana, ben, di, eve, fay, .. } = four_groups()
    all_voted([ana, ben, eve, fay], opened_paying(ana, member_named("Di")), [:yes, :yes, :no, :no])
    expect recusals_on(1) == ["Di is the payee."]
    expect voted(di, 1, :yes) fails e and e.message == "You're recused, since this pays you."
    expect quorum_on(1).starts_with("Turnout: 4 of 5 votes in play. A quorum needs 3 of 5,")
    closed(olga, 1)
    expect open_tab("/proposals/1").texts(css(".status-badge")) == ["Failed"]
  })
}

test "someone who has left the payee is recused, and a later declaration changes nothing" {
  play(() => {
    Cast { ana, ben, cy, gus, .. } = four_groups()
    declare_for(cy, none)
    _ = opened_paying(ana, :organization("Acme"))
    declare_for(gus, "Acme")
    declare_for(ben, "Cedar")
    voted(gus, 1, :yes)
    expect voted(ben, 1, :yes) fails e and e.kind is :forbidden
    expect voted(cy, 1, :yes) fails e and e.message.contains("in the 365 days before")
    expect recusals_on(1)
      == acme_three[..2] + ["The payee, Acme, was Cy's employer in the previous 365 days."]
    expect quorum_on(1).starts_with("Turnout: 1 of 4 votes in play. A quorum needs 3 of 4,")
  })
}

test "someone is recused 364 days after leaving the payee, but not 366" {
  set_time_limit(5m)
  play(() => {
    declare_for(four_groups().cy, none)
    for (days, recused) in [(364, 3), (2, 2)] {
      kill()
      wait(24h * days)
      start([])
      expect recusals_on(opened_paying(signed_in("Ana"), :organization("Acme"))).size == recused
    }

    expect voted(signed_in("Cy"), 1, :yes) fails e and e.kind is :forbidden
    voted(signed_in("Cy"), 2, :yes)
  })
}

test "one employer's ballots alone are no quorum, even if everyone else is recused" {
  play(() => {
    Cast { olga, ana, ben, cy, .. } = four_groups()
    for name in ["Fay", "Gus"] { disable(olga, name) }
    draft = reviewing(ana, :organization("Birch Labs"))
    expect draft.has_text(css(".alert"), "No quorum is possible")
    draft.click("Open the vote")
    all_say_yes([ana, ben, cy], 1)
    expect quorum_on(1).starts_with("Turnout: 2 of 2")
      and quorum_on(1).contains("No quorum is possible")
    closed(olga, 1)
    expect open_tab("/proposals/1").texts(css(".status-badge")) == ["No quorum"]
  })
}

test "no prompt or mail asks a recused member to vote, and one can withdraw their own proposal" {
  play(() => {
    Cast { ana, ben, di, .. } = four_groups()
    since = checkpoint()
    _ = opened_paying(ana, :organization("Acme"))
    wait(5m)
    expect since.outgoing_calls("MAIL di@example.com").size == 1
      and prompts(di) == ["Needs your vote"]
    expect since.outgoing_calls("MAIL ben@example.com").is_empty() and prompts(ben).is_empty()

    tab = ana.open_tab("/proposals/1")
    tab.click("Withdraw your proposal")
    tab.click("Withdraw")
    expect tab.has_text(css(".record"), "Withdrawn by Ana")
  })
}

test "a draft's screen follows the council until it opens" {
  play(() => {
    Cast { olga, ana, .. } = four_groups()
    expect reviewing(ana, :unnamed).texts(css(".payee, .prospects p")) == [
      "No payee was named.",
      "Nobody would be recused.",
      "A quorum needs 4 of 6, from at least 2 groups.",
    ]

    tab = reviewing(ana, member_named("Di"))
    expect tab.texts(css(".payee, .prospects p")) == [
      "Payee: Di (a council member)",
      "Would be recused: Di.",
      "A quorum needs 3 of 5, from at least 2 groups.",
    ]

    disable(olga, "Di")
    wait(5s)
    expect tab.has_text(css(".alert"), "isn't a council member")
      and tab.count(css(".payee, .prospects")) == 0
    tab.click("Open the vote")
    expect ana.send(Server.proposals.list()).is_empty()
  })
}

test "a proposal from which everyone is recused can be opened and closed" {
  play(() => {
    (ana, admin) = (seated("Ana", "Acme"), signed_in("admin"))
    reviewing(ana, :organization("Acme")).click("Open the vote")
    expect quorum_on(1)
      == "Turnout: 0 of 0 votes in play. A quorum needs ballots from at least 2 groups. No quorum is possible, since fewer than two groups may vote."
    expect prompts(admin) == ["Ready to close"]
    closed(admin, 1)
    expect open_tab("/proposals/1").texts(css(".status-badge")) == ["No quorum"]
  })
}

test "a recused proposer is told both why they can't vote and why they can't withdraw" {
  play(() => {
    Cast { ana, eve, .. } = four_colleagues_at("Acme")
    voted(eve, opened_paying(ana, :organization("Acme")), :abstain)
    tab = ana.open_tab("/proposals/1")
    expect tab.count(css("aside form, aside button")) == 0
    expect tab.texts(css("aside .alert")) == [
      "You're recused, since the payee was your employer when this opened.",
      "You can't withdraw it, since someone else has cast a ballot. It's the council's decision.",
    ]
  })
}
