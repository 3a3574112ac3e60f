import test_tabs { BrowserTab, css, open_tab }
import server/scenarios { TestClient }
import ../share/ballot { Choice }
import ./council { declare_for, seated }
import ./main { play }
import ./voting { opened, voted }

with scenarios, test_tabs

// Ann, Bo, Cy and Di work for Acme, Ed works for Birch, and Flo and Gus have no employer.
pub fn council_of_seven() -> List<TestClient> {
  acme = ["ann", "bo", "cy", "di"].map(name => seated(name, "Acme"))
  acme + [seated("ed", "Birch"), seated("flo", none), seated("gus", none)]
}

// The first member makes the first choice, and so on.
pub fn all_voted(members: [TestClient], number: Int, choices: [Choice]) {
  for i, choice in choices { voted(members[i], number, choice) }
}

// Returns the head count's yes and no, and then the capped count's.
pub fn totals(tab: BrowserTab) -> List<Text> { tab.texts(css(".count b")) }

fn widths(tab: BrowserTab, bar: Str) -> Text {
  blocks = List.filled_by(tab.count(css("{bar} i")), i => css("{bar} i:nth-of-type({i + 1})"))
  blocks
    .map(block => tab.attribute(block, "style") else "")
    .join(" ")
    .replace("width: ", "")
    .replace(";", "")
}

test "a visitor sees the head count beside the capped count, and each voter's weight" {
  play(() => {
    members = council_of_seven()
    all_voted(members, opened(members[0]), [:yes, :yes, :yes, :no, :no, :no, :yes])
    tab = open_tab("/proposals/1")
    expect totals(tab) == ["4", "3", "2 1/2", "2 1/2"]
    expect tab.texts(css(".weight"))
      == ["1/2 vote", "1/2 vote", "1/2 vote", "1/2 vote", "1 vote", "1 vote", "1 vote"]
    expect tab.texts(css(".employer small")) == ["4 voters split 2 votes: 1 1/2 yes, 1/2 no"]

    expect widths(tab, ".heads .yes") == "25% 25% 25% 25%"
    expect widths(tab, ".heads .no") == "25% 25% 25%"
    expect widths(tab, ".capped .yes") == "12.5% 12.5% 12.5% 25%"
    expect widths(tab, ".capped .no") == "12.5% 25% 25%"
    expect tab.count(css(".capped .shared")) == 4
  })
}

test "those who abstain or stay away take no share, and members with no employer aren't capped" {
  play(() => {
    members = council_of_seven()
    all_voted(members[1..], opened(members[0]), [:abstain, :yes, :yes, :no, :no, :no])
    tab = open_tab("/proposals/1")
    expect totals(tab) == ["2", "3", "2", "3"] and tab.count(css(".weight")) == 5
    expect tab.count(css(".shared")) == 0
    expect tab.texts(css(".turnout")) == ["6 of 7 voted, including 1 who abstained"]
  })
}

test "a changed declaration leaves an open vote alone, and applies to the next" {
  play(() => {
    members = council_of_seven()
    _ = opened(members[0])
    for leaver in members[..2] { declare_for(leaver, none) }
    _ = opened(members[0])
    for number in [1, 2] {
      all_voted(members, number, [:yes, :yes, :yes, :yes, :no, :no, :no])
    }

    expect totals(open_tab("/proposals/1")) == ["4", "3", "2", "3"]
    expect totals(open_tab("/proposals/2")) == ["4", "3", "4", "3"]
  })
}
