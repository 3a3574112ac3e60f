import test_tabs { css, open_tab }
import time
import server/scenarios { TestClient, anonymous, wait }
import ../share/ballot { Choice, Remark }
import ../share/terms { Amount, Terms, Title }
import ./account { joined, signed_in }
import ./council { declare_for, seated }
import ./drafts { drafted }
import ./main { play }
import ./people { invited }
import ./proposals

with scenarios

pub fn opened(proposer: TestClient, title: Title = "GPU runners", amount: Amount = 1_200) -> Int {
  proposer.send(Server.voting.open(Seen.of(drafted(proposer, Terms { title, amount }))))
}

pub fn voted(voter: TestClient, number: Int, choice: Choice, reason: Remark = "") {
  earlier = voter.send(Server.proposals.my_part(number))?.ballot
  _ = voter.send(Server.voting.vote(number, Edit.of(earlier, some(Ballot { choice, reason }))))
}

// ## Opening

test "a member opens their draft, and a visitor sees it with its roll" with test_tabs {
  play(() => {
    ann = seated("ann", none)
    _ = (seated("bo", "Acme"), seated("cy", none), seated("di", "ACME Inc."), joined("ed"))
    draft = drafted(ann, Terms { title: "Sprint", amount: 500 })
    tab = ann.open_tab("/drafts/{draft.id}")
    expect tab.has_text(css(".alert"), "Yet to declare, and so unable to vote on this: ed.")
    tab.click("Open the vote")
    expect tab.address() == "/proposals/1" and ann.send(Server.drafts.mine()).is_empty()

    visitor = open_tab("/proposals/1", browser: "visitor")
    expect visitor.texts(css("h1")) == ["Sprint"] and visitor.texts(css(".amount")) == ["$500"]
    expect visitor.texts(css(".delegation h3")) == ["Acme", "No employer", "No employer"]
    expect visitor.texts(css(".voter")) == ["bo", "di", "ann", "cy"]
  })
}

test "the roll leaves out someone who has left the council" {
  play(() => {
    (ann, (bo, bo_id)) = (seated("ann", "Acme"), invited("bo"))
    declare_for(bo, "Birch")
    signed_in("admin").send(Server.people.set_disabled(bo_id, true))
    expect anonymous().send(Server.proposals.one(opened(ann))).delegations.size == 1
  })
}

test "a draft opens only once, for its author, after they've declared, and as they saw it" {
  play(() => {
    (ann, bo) = (joined("ann"), seated("bo", none))
    draft = drafted(ann, Terms { title: "Sprint", amount: 500 })
    opening = Server.voting.open(Seen.of(draft))
    expect bo.send(opening) fails e and e.kind is :not_found
    expect ann.send(opening) fails e and e.message.contains("Declare your employer")

    declare_for(ann, none)
    as_it_was = OwnDraft { ..draft, terms: Terms { title: "Sprint", amount: 50 } }
    expect ann.send(Server.voting.open(Seen.of(as_it_was))) fails e
      and e.code == "changed_elsewhere"
    expect ann.send(opening) == 1
    expect ann.send(opening) fails e and e.kind is :not_found
  })
}

test "a draft can't be opened after its date has passed" {
  play(() => {
    ann = seated("ann", none)
    draft =
      drafted(ann, Terms { title: "Sprint", amount: 500, vote_by: time.Date.parse("2027-03-01") })
    wait(28h)
    expect ann.send(Server.voting.open(Seen.of(draft))) fails e
      and e.message.contains("already passed")
  })
}

test "an address with no proposal says so" with test_tabs {
  play(() => {
    expect open_tab("/proposals/7").is_visible("There's no proposal with that number.")
  })
}

// ## Ballots

test "a member casts a ballot and changes it, while a visitor watches" with test_tabs {
  play(() => {
    (ann, bo) = (seated("ann", "Acme"), seated("bo", "Acme"))
    _ = opened(ann)
    (tab, visitor) = (bo.open_tab("/proposals/1"), open_tab("/proposals/1", browser: "visitor"))
    tab.click("Cast your ballot")
    expect tab.is_visible("Choose Yes, No or Abstain.")
    tab.click("Yes")
    tab.click("Cast your ballot")
    expect tab.texts(css(".choice")) == ["Not voted", "Yes"]

    tab.click("No")
    tab.type("Your reason (optional)", "Too costly.")
    tab.click("Change your ballot")
    wait(5s)
    expect visitor.texts(css(".choice")) == ["Not voted", "No"]
    expect visitor.texts(css("q")) == ["Too costly."] and not visitor.is_visible("Your ballot")
  })
}

test "a visitor, an administrator and a latecomer can't vote" with test_tabs {
  play(() => {
    (ann, bo) = (seated("ann", "Acme"), joined("bo"))
    number = opened(ann)
    declare_for(bo, "Birch")
    expect voted(anonymous(), number, :yes) fails e and e.kind is :signed_out
    for outsider in [signed_in("admin"), bo, seated("cy", none)] {
      expect not outsider.open_tab("/proposals/1").is_visible("Your ballot")
      expect voted(outsider, number, :yes) fails e and e.kind is :forbidden
    }
  })
}

test "a member who becomes an administrator keeps their ballot, but can't vote again" {
  play(() => {
    (bo, bo_id) = invited("bo")
    declare_for(bo, none)
    voted(bo, opened(bo), :yes)
    signed_in("admin").send(Server.people.set_role(bo_id, :admin))
    expect voted(bo, 1, :no) fails e and e.message == "Only steering members can vote."
    expect bo.send(Server.proposals.one(1)).delegations[0].seats[0].ballot?.choice == :yes
  })
}

test "a ballot that arrives late doesn't undo a newer one" {
  play(() => {
    ann = seated("ann", none)
    voted(ann, opened(ann), :no)
    late = Server.voting.vote(1, Edit.of(none, some(Ballot { choice: :yes })))
    expect ann.send(late) fails e and e.code == "changed_elsewhere"
  })
}
