// A vote only counts if enough of the council takes part.
import test_tabs { css, open_tab }
import server/scenarios { wait }
import ./funds
import ./main { play }
import ./voting
import ./helpers/accounts { disable, signed_in }
import ./helpers/actions { all_say_yes, closed, opened, seated, seen_by, voted }
import ./helpers/councils { Cast, four_groups }
import ./helpers/screens { prompts, quorum_on, totals }

with scenarios, test_tabs

const warning = "There's no quorum, so closing it now spends nothing, whatever the count."

test "a vote that's closed without a quorum spends nothing, and an abstention can make one" {
  play(() => {
    Cast { olga, ana, ben, cy, fay, gus, .. } = four_groups()
    olga.send(Server.funds.record("Grant", 5_000))
    all_say_yes([ana, ben, cy, fay], opened(ana, "Sprint"))
    expect open_tab("/funds").texts(css(".stats dd")) == ["$5,000", "$0", "$5,000", "$1,200"]
    expect quorum_on(1)
      == "Turnout: 3 of 6 votes in play. A quorum needs 4 of 6, from at least 2 groups. It still lacks 1 more in turnout."
    tab = olga.open_tab("/proposals/1")
    expect tab.texts(css("form .alert")) == [warning]
    tab.click("Close the vote")
    expect tab.is_visible("Close this vote as “No quorum”?")
      and tab.has_text(css("dialog"), warning)
    tab.click("Close it for good")
    expect tab.texts(css(".status-badge")) == ["No quorum"]
    expect open_tab("/funds").texts(css(".stats dd")) == ["$5,000", "$0", "$5,000", "$0"]
    expect voted(gus, 1, :abstain) fails e and e.message == "This vote has already ended."

    all_say_yes([ana, ben, cy, fay], opened(ana, "Summit"))
    voted(gus, 2, :abstain)
    closed(olga, 2)
    expect quorum_on(1).ends_with("It lacked 1 more in turnout.")
      and quorum_on(2).ends_with("It had one.")
    expect open_tab("/").texts(css("tbody td")).chunks(6).map(row => row.join(" | ")) == [
      "Summit | Mar 1, 2027 | $1,200 | 4 yes, 0 no | 3 yes, 0 no | Passed",
      "Sprint | Mar 1, 2027 | $1,200 | 4 yes, 0 no | 3 yes, 0 no | No quorum",
    ]
  })
}

test "taking seats away doesn't make a quorum any smaller" {
  play(() => {
    Cast { olga, ana, ben, cy, fay, .. } = four_groups()
    all_say_yes([ana, ben, cy, fay], opened(ana))
    for name in ["Di", "Eve", "Gus"] { disable(olga, name) }
    expect prompts(olga) == ["Ready to close"]
    expect quorum_on(1).starts_with("Turnout: 3 of 6 votes in play. A quorum needs 4 of 6,")
    closed(olga, 1)
    expect open_tab("/proposals/1").texts(css(".status-badge")) == ["No quorum"]
  })
}

test "a closing is refused if a quorum has been reached since the screen was drawn" {
  play(() => {
    Cast { olga, ana, ben, fay, gus, .. } = four_groups()
    all_say_yes([ana, ben, fay], opened(ana))
    (tab, earlier) = (olga.open_tab("/proposals/1"), seen_by(olga, 1))
    expect tab.is_visible(warning)
    tab.click("Close the vote")
    voted(gus, 1, :abstain)
    wait(each(0s, 5s))
    tab.click("Close it for good")
    expect tab.has_text(css("body"), "has changed since")
    expect olga.send(Server.voting.close(1, earlier, "")) fails e and e.code == "changed_elsewhere"

    tab.click("Close the vote")
    expect tab.is_visible("Close this vote as passed?") and not tab.has_text(css("body"), warning)
    tab.click("Close it for good")
    expect tab.is_visible("Passed") and totals(tab) == ["3", "0", "3", "0"]
  })
}

test "without a quorum, no screen says that either count would pass or decide" {
  play(() => {
    colleagues = ["Ana", "Ben", "Cy"].map(name => seated(name, "Acme"))
    others = ["Di", "Eve", "Fay", "Gus", "Hal", "Ida"].map(name => seated(name, none))
    all_say_yes(colleagues, opened(colleagues[0]))
    if each(false, true) {
      for voter in others[..2] { voted(voter, 1, :no) }  // Now only the head count is for it.
    }

    for address in ["/", "/proposals/1"] {
      tab = open_tab(address)
      expect tab.texts(css(".verdict"))
        == ["It has no quorum, so it would spend nothing if it closed now."]
      expect not tab.screen().contains("pass") and not tab.screen().contains("decides")
    }

    closed(signed_in("admin"), 1)
    expect open_tab("/").texts(css("tbody td")).last() == "No quorum"
    expect open_tab("/proposals/1").texts(css(".verdict"))
      == ["It closed without a quorum, so it spends nothing."]
  })
}

test "a proposal's page says what a quorum still lacks" {
  play(() => {
    (ana, ben) = (seated("Ana", "Acme"), seated("Ben", "Acme"))
    expect quorum_on(opened(ana))
      .ends_with("No quorum is possible, since fewer than two groups may vote.")

    gus = seated("Gus", none)
    expect quorum_on(opened(ana))
      .ends_with("It still lacks 2 more in turnout and ballots from two groups.")
    voted(ana, 2, :yes)
    expect quorum_on(2)
      .ends_with("It still lacks 1 more in turnout and a ballot from a second group.")
    voted(ben, 2, :yes)
    expect quorum_on(2)
      == "Turnout: 2 of 3 votes in play. A quorum needs 2 of 3, from at least 2 groups. It still lacks a ballot from a second group."
    voted(gus, 2, :abstain)
    expect quorum_on(2).starts_with("Turnout: 3 of 3") and quorum_on(2).ends_with("It has one.")
  })
}
