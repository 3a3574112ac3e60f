// A proposal treats the names that were linked when it opened as one employer.
import test_tabs { css, open_tab }
import server/scenarios { anonymous, kill, start }
import ./links
import ./main { play }
import ./people
import ./proposals
import ./helpers/accounts { id_of }
import ./helpers/actions {
  all_say_yes, closed, declare_for, drafted, linked, opened, opened_paying, paying, voted,
}
import ./helpers/councils {
  Cast, both_names, four_colleagues_at, long_name, short_name, split_colleagues, vote_four_to_three,
}
import ./helpers/screens { quorum_on, recusals_on, shown, totals }

with scenarios, test_tabs

test "with no link, four colleagues under two names carry four votes" {
  play(() => {
    cast = split_colleagues()
    expect quorum_on(opened(cast.ana)).contains("A quorum needs 4 of 7,")
    vote_four_to_three(cast, 1)
    tab = open_tab("/proposals/1")
    expect tab.is_visible("Passed") and totals(tab) == ["4", "3", "4", "3"]
  })
}

test "linked colleagues are one group, and split two votes" {
  play(() => {
    cast = split_colleagues()
    declarations = shown("/council", ".history li")
    linked(cast.olga, short_name, long_name)
    kill()
    start([])
    expect shown("/council", ".group h2, .member")
      == [both_names, "Ana", "Ben", "Cy", "Di", "Cedar", "Eve", "No employer", "Fay", "Gus"]
    expect declarations.size == 7 and shown("/council", ".history li") == declarations

    expect quorum_on(opened(cast.ana)).contains("A quorum needs 3 of 5,")
    vote_four_to_three(cast, 1)
    tab = open_tab("/proposals/1")
    expect tab.is_visible("Failed") and totals(tab) == ["4", "3", "2", "3"]
    expect tab.texts(css(".delegation h3")) == [both_names, "Cedar", "No employer", "No employer"]
    expect tab.texts(css(".weight"))
      == List.filled(4, Text("1/2 vote")) + List.filled(3, Text("1 vote"))
  })
}

test "linked colleagues alone are no quorum" {
  play(() => {
    Cast { olga, ana, ben, cy, di, .. } = split_colleagues()
    linked(olga, short_name, long_name)
    all_say_yes([ana, ben, cy, di], opened(ana))
    expect quorum_on(1).starts_with("Turnout: 2 of 5 votes in play.")
    expect anonymous().send(Server.proposals.one(1)).summary.quorum?.groups_heard == 1
    closed(olga, 1)
    expect shown("/proposals/1", ".status-badge") == ["No quorum"]
  })
}

test "a group is headed by just the names that it declared, in one spelling each" {
  play(() => {
    Cast { olga, ana, ben, di, .. } = split_colleagues()
    declare_for(ben, "U.C. BERKELEY")
    declare_for(di, "The University of California Berkeley")
    linked(olga, "Cal", "uc berkeley, inc.")
    linked(olga, "university of california - berkeley", "CAL")
    expect shown("/council", ".group h2") == [both_names, "Cedar", "No employer"]
    expect shown("/proposals/{opened(ana)}", ".delegation h3")[..2] == [both_names, "Cedar"]
    expect ben.open_tab("/council").texts(css(".declared")) == ["You've declared U.C. BERKELEY"]
  })
}

test "each of a group's names is suggested by itself, as an employer and as a payee" {
  play(() => {
    Cast { olga, fay, .. } = split_colleagues()
    linked(olga, short_name, long_name)
    tab = fay.open_tab("/council")
    tab.type("Who employs you now?", "berk")
    expect tab.texts(css("[role=option]")) == [short_name, long_name]
    tab.visit("/propose")
    tab.type("Payee", "An organization")
    tab.type("Which organization?", "berk")
    expect tab.texts(css("[role=option]")) == [short_name, long_name]
  })
}

test "making or removing a link alters no vote that's underway or finished" {
  set_time_limit(2m)
  play(() => {
    cast = split_colleagues()
    _ = opened(cast.ana)
    linked(cast.olga, short_name, long_name)
    _ = opened(cast.ana)
    vote_four_to_three(cast, 1)
    before = [1, 2].map(number => anonymous().send(Server.proposals.one(number)))
    cast.olga.send(Server.links.remove(1))
    expect [1, 2].map(number => anonymous().send(Server.proposals.one(number))) == before
    vote_four_to_three(cast, 2)
    expect shown("/proposals/1", ".count b, .status-badge") == ["4", "3", "4", "3", "Passed"]
    expect shown("/proposals/2", ".count b, .status-badge") == ["4", "3", "2", "3", "Failed"]
  })
}

test "paying a name recuses everyone along its chain, including someone who has just left" {
  play(() => {
    Cast { olga, ana, cy, di, eve, .. } = split_colleagues()
    declare_for(di, none)
    linked(olga, short_name, long_name)
    linked(olga, "Cal", "uc berkeley, inc.")
    draft = ana.open_tab("/drafts/{drafted(ana, paying(:organization("Cal"))).id}")
    expect draft.texts(css(".prospects p")) == [
      "Would be recused: Ana, Ben, Cy, and Di.",
      "A quorum needs 2 of 3, from at least 2 groups.",
    ]

    draft.click("Open the vote")
    expect voted(cy, 1, :yes) fails e
      and e.message
        == "You're recused, since the payee was linked with your employer when this opened."
    expect voted(di, 1, :yes) fails e and e.message.contains("that you had in the 365 days before")
    voted(eve, 1, :yes)
    expect recusals_on(1) == [
      "The payee is linked with {short_name}, which is Ana's employer.",
      "The payee is linked with {short_name}, which is Ben's employer.",
      "The payee is linked with {long_name}, which is Cy's employer.",
      "The payee is linked with {long_name}, which was Di's employer in the previous 365 days.",
    ]
  })
}

test "only the links that stand as a proposal opens recuse anyone from it" {
  play(() => {
    Cast { olga, ana, cy, .. } = split_colleagues()
    _ = opened_paying(ana, :organization(short_name))
    linked(olga, short_name, long_name)
    voted(cy, 1, :yes)
    _ = opened_paying(ana, :organization(short_name))
    olga.send(Server.links.remove(1))
    expect voted(cy, 2, :yes) fails e and e.kind is :forbidden
    voted(cy, opened_paying(ana, :organization(short_name)), :yes)
    expect [1, 2, 3].map(number => recusals_on(number).size) == [2, 4, 2]
  })
}

test "an administrator who isn't on the roll may close a vote that pays their employer" {
  play(() => {
    Cast { olga, ana, cy, .. } = split_colleagues()
    linked(olga, short_name, long_name)
    olga.send(Server.people.set_role(id_of(olga, "Cy"), :admin))
    closed(cy, opened_paying(ana, :organization(each(short_name, long_name))))
    expect open_tab("/proposals/1").has_text(css(".record"), "Closed by Cy")
  })
}

test "someone who has left the payee for a linked name is recused for the one that they have now" {
  play(() => {
    Cast { olga, ana, di, .. } = four_colleagues_at("Acme")
    declare_for(di, "Elm")
    linked(olga, "Elm", "Acme")
    expect recusals_on(opened_paying(ana, :organization("Acme"))) == [
      "The payee, Acme, is Ana's employer.",
      "The payee, Acme, is Ben's employer.",
      "The payee, Acme, is Cy's employer.",
      "The payee is linked with Elm, which is Di's employer.",
    ]
  })
}
