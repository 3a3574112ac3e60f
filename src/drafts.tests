import test_tabs { css }
import server/scenarios { TestClient, anonymous }
import ./main { play }
import ./people
import ./roles { Role }
import ./helpers/accounts { invited, joined, signed_in }
import ./helpers/actions { drafted, seated }

with scenarios

test "a member writes a draft, edits it and deletes it" with test_tabs {
  play(() => {
    tab = joined("ann").open_tab("/drafts")
    tab.click("Propose spending")
    tab.type("Title", "GPU runners")
    tab.type("Amount in US dollars", "0")
    tab.click("Save and review")
    expect tab.is_visible("Enter an amount from $0.01 to $1,000,000,000.")
    tab.type("Amount in US dollars", "1200.5")
    tab.click("Save and review")
    expect tab.texts(css(".amount")) == ["$1,200.50"]

    tab.click("Edit")
    tab.type("Amount in US dollars", "900")
    tab.click("Save and review")
    tab.click("Drafts")
    expect tab.texts(css(".amount")) == ["$900"]

    tab.click("GPU runners")
    tab.click("Delete")
    tab.click("Delete the draft")
    expect tab.has_text(css(".empty"), "You have no drafts.")
  })
}

test "a title and an amount are saved up to their limits, and refused beyond them" with test_tabs {
  play(() => {
    tab = seated("Ana", "Acme").open_tab("/")
    attempts: List<(Text, Text, List<Text>)> = [
      ("a".repeat(120), "1000000000", []),
      ("Stamp", "0.01", []),
      ("a".repeat(121), "500", ["Enter a title of up to 120 characters."]),
      ("Moon", "1000000000.01", ["Enter an amount from $0.01 to $1,000,000,000."]),
    ]

    for (title, amount, refusals) in attempts {
      tab.visit("/propose")
      tab.type("Title", title)
      tab.type("Amount in US dollars", amount)
      tab.click("Save and review")
      expect tab.texts(css(".field-error")) == refusals
    }

    tab.visit("/propose")
    expect tab.is_visible("You have 2 other drafts")
  })
}

test "nobody else can read, change or delete a draft, even an administrator" {
  play(() => {
    (ann, bo) = (joined("ann"), joined("bo"))
    draft = drafted(ann, Terms { title: "Sprint", amount: 500 })
    raised = Edit.of(draft.terms, Terms { title: "Sprint", amount: 5_000 })
    expect bo.send(Server.drafts.mine()).is_empty()
    expect anonymous().send(Server.drafts.one(draft.id)) fails e and e.kind is :signed_out
    for other in [bo, signed_in("admin")] {
      expect other.send(Server.drafts.one(draft.id)) fails e and e.kind is :not_found
      expect other.send(Server.drafts.outlook(draft.id)) fails e and e.kind is :not_found
      expect other.send(Server.drafts.change(draft.id, raised)) fails e and e.kind is :not_found
      expect other.send(Server.drafts.delete(Seen.of(draft))) fails e and e.kind is :not_found
    }
  })
}

test "a page that's behind can't overwrite or delete a draft" {
  play(() => {
    ann = joined("ann")
    draft = drafted(ann, Terms { title: "Sprint", amount: 500 })
    _ = ann.send(Server.drafts.change(draft.id, Edit.of(draft.terms, Terms {
      ..draft.terms,
      amount: 600,
    })))

    renamed = Edit.of(draft.terms, Terms { ..draft.terms, title: "Summit" })
    expect ann.send(Server.drafts.change(draft.id, renamed)) fails e
      and e.code == "changed_elsewhere"
    expect ann.send(Server.drafts.delete(Seen.of(draft))) fails e and e.code == "changed_elsewhere"
  })
}

test "an administrator can't write a draft" {
  play(() => {
    expect drafted(signed_in("admin"), Terms { title: "Fees", amount: 5 }) fails e
      and e.kind is :forbidden
  })
}

test "a member who is made an administrator finds their drafts, to edit or delete" with test_tabs {
  play(() => {
    ((olga, _), (ben, ben_id)) = (invited("Olga", :admin), invited("Ben"))
    sprint = drafted(ben, Terms { title: "Sprint", amount: 500 })
    _ = drafted(ben, Terms { title: "Logo", amount: 30 })
    olga.send(Server.people.set_role(ben_id, :admin))
    office = olga.open_tab("/")
    expect not office.is_visible("Drafts")
    office.visit("/drafts/{sprint.id}")
    expect office.has_text(css("h1"), "You have no such draft.")

    tab = ben.open_tab("/")
    tab.click("Drafts")
    expect tab.texts(css("main a")) == ["Logo", "Sprint"]
    tab.click("Sprint")
    expect tab.texts(css("main a, main button")) == ["Edit", "Delete"]
    tab.click("Edit")
    tab.type("Amount in US dollars", "900")
    tab.click("Save and review")
    expect tab.texts(css(".amount")) == ["$900"]

    tab.click("Drafts")
    for title in ["Sprint", "Logo"] {
      tab.click(title)
      tab.click("Delete")
      tab.click("Delete the draft")
      expect tab.texts(css("h1")) == ["Your drafts"]
    }

    expect not tab.is_visible("Drafts")
    tab.reload()
    expect tab.texts(css(".empty")) == ["You have no drafts."] and tab.count(css("main a")) == 0
    tab.visit("/propose")
    expect tab.texts(css("h1")) == ["Only steering members can do that."]
  })
}

// Follows every link from the first screen, and returns what's shown at each address.
fn screens_within_reach(person: TestClient) -> Map<Text, Text> {
  var screens = Map<Text, Text>(), waiting: List<Text> = ["/"]
  tab = person.open_tab("/")
  while waiting.pop() is some(address) {
    if screens.has(address) { continue }
    tab.visit(address)
    screens[address] = tab.screen()
    for links in ["nav a", "main a"] {
      for label in tab.texts(css(links)) {
        waiting.push(tab.attribute(css(links, text: label), "href") else panic("it's a link"))
      }
    }
  }

  screens
}

test "whatever their role, links lead someone to all of their drafts, and never to a refusal"
    with test_tabs {
  set_time_limit(2m)
  play(() => {
    ((ben, ben_id), role) = (invited("Ben"), each(Role.member, :admin))
    saved =
      List.filled_by(each(0, 2), i => drafted(ben, Terms { title: "Sprint {i}", amount: 500 }))
    signed_in("admin").send(Server.people.set_role(ben_id, role))

    screens = screens_within_reach(ben)
    for draft in saved {
      expect screens.has("/drafts/{draft.id}/edit")
      expect screens.get("/drafts/{draft.id}")?.contains("Open the vote") == (role is :member)
    }

    expect screens.has("/drafts") == (role is :member or not saved.is_empty())
    expect screens.has("/propose") == (role is :member)

    // Only the screen for a refusal has this link.
    expect not screens.any((_, screen) => screen.contains("Go to the votes"))
  })
}
