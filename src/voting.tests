import test_tabs { css, open_tab }
import time
import server/scenarios { TestClient, anonymous, wait }
import ../share/terms { Amount, Terms, Title }
import ./account { joined, signed_in }
import ./council { declare_for, seated }
import ./drafts { drafted }
import ./main { play }
import ./people { invited }
import ./proposals

with scenarios

pub fn opened(proposer: TestClient, title: Title = "GPU runners", amount: Amount = 1_200) -> Int {
  proposer.send(Server.voting.open(Seen.of(drafted(proposer, Terms { title, amount }))))
}

// ## Opening

test "a member opens their draft, and a visitor sees it with its roll" with test_tabs {
  play(() => {
    ann = seated("ann", none)
    _ = (seated("bo", "Acme"), seated("cy", none), seated("di", "ACME Inc."), joined("ed"))
    draft = drafted(ann, Terms { title: "Sprint", amount: 500 })
    tab = ann.open_tab("/drafts/{draft.id}")
    expect tab.has_text(css(".alert"), "Yet to declare, and so unable to vote on this: ed.")
    tab.click("Open the vote")
    expect tab.address() == "/proposals/1" and ann.send(Server.drafts.mine()).is_empty()

    visitor = open_tab("/proposals/1", browser: "visitor")
    expect visitor.texts(css("h1")) == ["Sprint"] and visitor.texts(css(".amount")) == ["$500"]
    expect visitor.texts(css(".delegation h3")) == ["Acme", "No employer", "No employer"]
    expect visitor.texts(css(".voter")) == ["bo", "di", "ann", "cy"]
  })
}

test "the roll leaves out someone who has left the council" {
  play(() => {
    (ann, (bo, bo_id)) = (seated("ann", "Acme"), invited("bo"))
    declare_for(bo, "Birch")
    signed_in("admin").send(Server.people.set_disabled(bo_id, true))
    expect anonymous().send(Server.proposals.one(opened(ann))).delegations.size == 1
  })
}

test "a draft opens only once, for its author, after they've declared, and as they saw it" {
  play(() => {
    (ann, bo) = (joined("ann"), seated("bo", none))
    draft = drafted(ann, Terms { title: "Sprint", amount: 500 })
    opening = Server.voting.open(Seen.of(draft))
    expect bo.send(opening) fails e and e.kind is :not_found
    expect ann.send(opening) fails e and e.message.contains("Declare your employer")

    declare_for(ann, none)
    as_it_was = OwnDraft { ..draft, terms: Terms { title: "Sprint", amount: 50 } }
    expect ann.send(Server.voting.open(Seen.of(as_it_was))) fails e
      and e.code == "changed_elsewhere"
    expect ann.send(opening) == 1
    expect ann.send(opening) fails e and e.kind is :not_found
  })
}

test "a draft can't be opened after its date has passed" {
  play(() => {
    ann = seated("ann", none)
    draft =
      drafted(ann, Terms { title: "Sprint", amount: 500, vote_by: time.Date.parse("2027-03-01") })
    wait(28h)
    expect ann.send(Server.voting.open(Seen.of(draft))) fails e
      and e.message.contains("already passed")
  })
}

test "an address with no proposal says so" with test_tabs {
  play(() => {
    expect open_tab("/proposals/7").is_visible("There's no proposal with that number.")
  })
}
