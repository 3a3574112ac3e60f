import test_tabs { BrowserTab, css, open_tab }
import server/scenarios { wait }
import ./main { play }
import ./voting
import ./helpers/accounts { joined, signed_in }
import ./helpers/actions { all_voted, closed, declare_for, opened, seated, voted }
import ./helpers/councils { council_of_seven }
import ./helpers/screens { prompts, totals }

with scenarios, test_tabs

fn widths(tab: BrowserTab, bar: Str) -> Text {
  blocks = List.filled_by(tab.count(css("{bar} i")), i => css("{bar} i:nth-of-type({i + 1})"))
  blocks
    .map(block => tab.attribute(block, "style") else "")
    .join(" ")
    .replace("width: ", "")
    .replace(";", "")
}

test "a visitor sees the head count beside the capped count, and each voter's weight" {
  play(() => {
    members = council_of_seven()
    all_voted(members, opened(members[0]), [:yes, :yes, :yes, :no, :no, :no, :yes])
    tab = open_tab("/proposals/1")
    expect totals(tab) == ["4", "3", "2 1/2", "2 1/2"]
    expect tab.texts(css(".weight"))
      == ["1/2 vote", "1/2 vote", "1/2 vote", "1/2 vote", "1 vote", "1 vote", "1 vote"]
    expect tab.texts(css(".employer small")) == ["4 voters split 2 votes: 1 1/2 yes, 1/2 no"]

    expect widths(tab, ".heads .yes") == "25% 25% 25% 25%"
    expect widths(tab, ".heads .no") == "25% 25% 25%"
    expect widths(tab, ".capped .yes") == "12.5% 12.5% 12.5% 25%"
    expect widths(tab, ".capped .no") == "12.5% 25% 25%"
    expect tab.count(css(".capped .shared")) == 4
  })
}

test "those who abstain or stay away take no share, and members with no employer aren't capped" {
  play(() => {
    members = council_of_seven()
    all_voted(members[1..], opened(members[0]), [:abstain, :yes, :yes, :no, :no, :no])
    tab = open_tab("/proposals/1")
    expect totals(tab) == ["2", "3", "2", "3"] and tab.count(css(".weight")) == 5
    expect tab.count(css(".shared")) == 0
    expect tab.texts(css(".turnout")) == ["6 of 7 voted, including 1 who abstained"]
  })
}

test "a changed declaration leaves an open vote alone, and applies to the next" {
  play(() => {
    members = council_of_seven()
    _ = opened(members[0])
    for leaver in members[..2] { declare_for(leaver, none) }
    _ = opened(members[0])
    for number in [1, 2] {
      all_voted(members, number, [:yes, :yes, :yes, :yes, :no, :no, :no])
    }

    expect totals(open_tab("/proposals/1")) == ["4", "3", "2", "3"]
    expect totals(open_tab("/proposals/2")) == ["4", "3", "4", "3"]
  })
}

test "a new server's first screen says that no vote is open" {
  play(() => { expect open_tab("/").is_visible("No vote is open.") })
}

test "the first screen has the open votes, and then the others with the last to end first" {
  set_time_limit(2m)
  play(() => {
    (members, admin) = (council_of_seven(), signed_in("admin"))
    ann = members[0]
    all_voted(members, opened(ann, "Cloud", 9_000), [:yes, :yes, :yes, :yes, :no, :no, :no])
    all_voted(members, opened(ann, "Docs", 2_500.25), [:yes, :yes, :no, :abstain, :yes])
    all_voted(members, opened(ann, "Logo", 300), [:yes])
    all_voted(members, opened(ann, "Sprint", 700), [:no, :no, :no, :yes, :yes, :yes])
    closed(admin, 2)
    wait(24h)
    closed(admin, 1)
    wait(24h)
    ann.send(Server.voting.withdraw(3, ""))

    tab = open_tab("/")
    expect tab.texts(css("article h3")) == ["Sprint"]
      and totals(tab) == ["3", "3", "2 1/2", "1 1/2"]
    expect tab.texts(css(".verdict")) == [
      "It would pass if it closed now. The cap makes the difference: by head count it would fail.",
    ]
    expect tab.texts(css("article .amount")) == ["$700"]
    expect tab.is_visible("Proposal 4 · Opened by ann on Mar 1, 2027")
    expect tab.texts(css("tbody td")).chunks(6).map(row => row.join(" | ")) == [
      "Logo | Mar 3, 2027 | $300 | 1 yes, 0 no | 1 yes, 0 no | Withdrawn",
      "Cloud | Mar 2, 2027 | $9,000 | 4 yes, 3 no | 2 yes, 3 no | Failed due to the cap",
      "Docs | Mar 1, 2027 | $2,500.25 | 3 yes, 1 no | 2 1/3 yes, 2/3 no | Passed",
    ]

    tab.click("Cloud")
    expect tab.texts(css(".employer small")) == ["4 voters split 2 votes: 2 yes, 0 no"]
    expect tab.has_text(css(".record"), "Closed by Administrator on Mar 2, 2027")
    expect tab.has_text(css("main"), "as they were declared on Mar 1, 2027")
  })
}

test "each person is shown what's waiting for them" {
  play(() => {
    (ann, bo, cy, admin) =
      (seated("ann", none), seated("bo", none), joined("cy"), signed_in("admin"))
    voted(ann, opened(ann), :yes)
    expect prompts(bo) == ["Needs your vote"]
    for other in [copy ann, copy cy, copy admin] { expect prompts(other).is_empty() }
    expect cy.open_tab("/").is_visible("Declare your employer")

    voted(bo, 1, :abstain)
    expect prompts(admin) == ["Ready to close"] and prompts(bo).is_empty()
  })
}

test "a visitor tries the cap on an example" {
  play(() => {
    tab = open_tab("/rules")
    expect totals(tab) == ["6", "4", "2 2/3", "3 1/3"]
    expect tab.is_visible("It would fail if it closed now.")
    tab.type("A company: yes", "8")
    tab.type("A university: no", "1")
    expect totals(tab) == ["9", "3", "3", "3"]
    expect tab.texts(css(".sliders small")) == ["1/4 vote each", "1 vote each", "1 vote each"]
    expect tab.is_visible("It's tied, so it would fail if it closed now.")
    tab.type("A university: no", "0")
    tab.type("A laboratory: no", "0")
    expect tab.texts(css(".example-quorum"))
      == ["Turnout: 3. A quorum needs 4 of 6, from at least 2 groups."]
    expect tab.texts(css(".verdict"))
      == ["It has no quorum, so it would spend nothing if it closed now."]
  })
}

test "the Rules screen explains recusal and the quorum" {
  play(() => {
    rules = open_tab("/rules").texts(css(".rules")).join(" ")
    for words in [
      "365 days",
      "two at most from one employer",
      "more than half",
      "at least two groups",
      "“No quorum”",
    ] {
      expect rules.contains(words)
    }
  })
}
