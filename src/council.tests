import test_tabs { css, open_tab }
import server/scenarios { wait }
import ./main { play }
import ./people
import ./helpers/accounts { invited, joined, signed_in }
import ./helpers/actions { all_voted, declare_for, opened, seated }
import ./helpers/councils { council_of_seven }
import ./helpers/screens { totals }

with scenarios

test "the council is the members, without administrators or those who have left" with test_tabs {
  play(() => {
    (_, (_, bo_id), (_, cy_id)) = (invited("ann"), invited("bo"), invited("cy"))
    admin = signed_in("admin")
    admin.send(Server.people.set_disabled(bo_id, true))
    admin.send(Server.people.set_role(cy_id, :admin))
    expect open_tab("/council").texts(css(".member")) == ["ann"]

    admin.send(Server.people.set_disabled(bo_id, false))
    admin.send(Server.people.set_role(cy_id, :member))
    expect open_tab("/council").texts(css(".member")) == ["ann", "bo", "cy"]
  })
}

test "members are grouped by employer, however they spell it, with the largest group first"
    with test_tabs {
  play(() => {
    expect open_tab("/council").has_text(css(".empty"), "Nobody has a seat yet.")
    _ = (seated("ann", "Birch"), seated("bo", "Acme, Inc."), seated("cy", "ACME"))
    _ = (seated("di", none), joined("ed"))
    tab = open_tab("/council")
    expect tab.texts(css(".group h2")) == ["Acme, Inc.", "Birch", "No employer", "Yet to declare"]
    expect tab.texts(css(".member")) == ["bo", "cy", "ann", "di", "ed"]
    expect not tab.is_visible("Declare")
  })
}

test "each group shows the voice that it would have" with test_tabs {
  play(() => {
    _ = council_of_seven()
    expect open_tab("/council").texts(css(".group hgroup p"))
      == ["Capped at 2 votes: 1/2 each if all 4 vote", "1 vote", "1 vote each, never capped"]
  })
}

test "a member picks a colleague's employer and later leaves it, and both are on the record"
    with test_tabs {
  play(() => {
    _ = seated("ann", "Acme Labs")
    bo = joined("bo")
    tab = bo.open_tab("/council")
    tab.type("Who employs you?", "acm")
    tab.click(css("[role=option]", text: "Acme Labs"))
    tab.click("Declare")
    expect tab.texts(css(".declared")) == ["You've declared Acme Labs"]

    wait(1h)
    tab.click("I have no employer")
    declare_for(bo, none)  // This changes nothing, so it isn't recorded.
    expect tab.texts(css(".history div")) == [
      "bo changed from Acme Labs to no employer",
      "bo declared Acme Labs",
      "ann declared Acme Labs",
    ]
  })
}

test "a name that's blank or has no letters is refused" with test_tabs {
  play(() => {
    ann = joined("ann")
    tab = ann.open_tab("/council")
    tab.type("Who employs you?", each("", "???"))
    tab.click("Declare")
    expect tab.has_text(css(".field-error"), "Enter")
    expect ann.send(Server.council.my_declaration()) is none
  })
}

test "a third colleague whose employer looks the same on the screen shares the cap" with test_tabs {
  play(() => {
    // One is all in Cyrillic capitals, and the other ends with a faint mark.
    third = each("\u{410}\u{421}\u{41c}\u{415}", "Acme\u{1dc2}\u{1ab9}")
    members = [seated("ann", "Acme"), seated("bo", "Acme"), seated("cy", third)]
    all_voted(members, opened(members[0]), [:yes, :yes, :yes])
    expect totals(open_tab("/proposals/1")) == ["3", "0", "2", "0"]
  })
}

test "a name that a browser would draw backward is refused" with test_tabs {
  play(() => {
    ann = joined("ann")
    tab = ann.open_tab("/council")
    tab.type("Who employs you?", "\u{202e}emcA")
    tab.click("Declare")
    expect ann.send(Server.council.my_declaration()) is none
    expect tab.has_text(css(".field-error"), "hidden characters")
  })
}

test "someone who types that they have no employer is sent to the button, and isn't grouped"
    with test_tabs {
  play(() => {
    tab = joined("ann").open_tab("/council")
    tab.type("Who employs you?", each("None", "Self-employed"))
    tab.click("Declare")
    expect tab.texts(css(".group h2")) == ["Yet to declare"]
    expect tab.has_text(css(".field-error"), "I have no employer")

    tab.click("I have no employer")
    expect tab.texts(css(".group hgroup p")) == ["1 vote each, never capped"]
  })
}

test "no heading that the page has for members without an employer can be declared as one"
    with test_tabs {
  play(() => {
    (ann, bo) = (seated("ann", none), joined("bo"))
    headings = open_tab("/council").texts(css(".group h2"))
      + open_tab("/proposals/{opened(ann)}").texts(css(".delegation h3"))
    expect headings.size == 3
    for heading in headings {
      expect declare_for(bo, heading) fails e and e.kind is :invalid
    }
  })
}

test "a declaration that arrives late doesn't undo a newer one" {
  play(() => {
    ann = seated("ann", "Birch")
    expect ann.send(Server.council.declare(Seen.of(none), "Acme")) fails e
      and e.code == "changed_elsewhere"
  })
}

test "an administrator can't declare an employer" with test_tabs {
  play(() => {
    admin = signed_in("admin")
    expect not admin.open_tab("/council").is_visible("Declare")
    expect declare_for(admin, "Acme") fails e and e.message == "Only steering members can do that."
  })
}
