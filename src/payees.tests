import calls { Edit, Seen }
import test_tabs { BrowserTab, css, open_tab }
import server/scenarios { TestClient }
import ./drafts
import ./main { play }
import ./voting
import ./helpers/accounts { disable, enable, joined, signed_in }
import ./helpers/actions { all_voted, closed, drafted, member_named, opened, paying, seated }

with scenarios, test_tabs

fn begin_draft(author: TestClient, kind: Str) -> BrowserTab {
  tab = author.open_tab("/propose")
  tab.type("Title", "Sprint")
  tab.type("Amount in US dollars", "500")
  tab.type("Payee", kind)
  tab
}

test "a proposer picks an employer as the payee, which the page and the ledger then name" {
  play(() => {
    members = [seated("Ana", none), seated("Gus", none), seated("Di", "Birch Labs")]
    tab = begin_draft(members[0], "An organization")
    tab.type("Which organization?", "bir")
    tab.click(css("[role=option]", text: "Birch Labs"))
    tab.click("Save and review")
    tab.click("Open the vote")
    expect open_tab("/proposals/1").texts(css(".payee")) == ["Payee: Birch Labs (an organization)"]
    expect open_tab("/proposals/{opened(members[0])}").texts(css(".payee"))
      == ["No payee was named."]

    for number in [1, 2] {
      all_voted(members, number, [:yes, :yes])
      closed(signed_in("admin"), number)
    }

    ledger = open_tab("/funds")
    expect ledger.count(css("tbody tr")) == 2
      and ledger.texts(css(".payee")) == ["Payee: Birch Labs"]
  })
}

test "a proposer picks a member who has declared, and can change that until the vote opens" {
  play(() => {
    (ana, _, _) = (seated("Ana", none), seated("Di", "Birch Labs"), joined("Hal"))
    tab = begin_draft(ana, "A council member")
    expect tab.texts(css("select[required] option"))
      == ["Choose one", "Ana (no employer)", "Di (Birch Labs)"]
    tab.type("Which member?", "Ana (no employer)")
    tab.click("Save and review")
    expect ana.send(Server.drafts.mine())[0].terms.payee == member_named("Ana")

    tab.click("Edit")
    tab.type("Payee", "None named")
    tab.click("Save and review")
    expect ana.send(Server.drafts.mine())[0].terms.payee is :unnamed

    tab.click("Edit")
    tab.type("Payee", "A council member")
    tab.type("Which member?", "Di (Birch Labs)")
    tab.click("Save and review")
    tab.click("Open the vote")
    expect tab.texts(css(".payee")) == ["Payee: Di (a council member)"]
  })
}

test "a name that would be refused as an employer's is refused as a payee's" {
  play(() => {
    ana = seated("Ana", none)
    (name, reason) = each(
      ("", "Enter a name"),
      ("???", "Enter the organization's name."),
      ("Self-employed", "That isn't an organization."),
      ("\u{202e}emcA", "hidden characters"),
    )
    tab = begin_draft(ana, "An organization")
    tab.type("Which organization?", name)
    tab.click("Save and review")
    expect tab.has_text(css(".field-error"), reason) and ana.send(Server.drafts.mine()).is_empty()
  })
}

test "only a member who has a seat and has declared can be paid" {
  play(() => {
    (ana, _, _, admin) =
      (seated("Ana", none), seated("Di", none), joined("Hal"), signed_in("admin"))
    draft = drafted(ana, paying(member_named("Di")))
    disable(admin, "Di")
    for payee in [
      member_named("Di"), member_named("Hal"), member_named("admin"), :member("nobody"),
    ] {
      expect drafted(ana, paying(payee)) fails e and e.kind is :invalid
      expect ana.send(Server.drafts.change(draft.id, Edit.of(draft.terms, paying(payee)))) fails e
        and e.kind is :invalid
    }

    opening = Server.voting.open(Seen.of(draft))
    expect ana.send(opening) fails e and e.message.contains("isn't a council member")
    tab = ana.open_tab("/drafts/{draft.id}/edit")
    expect tab.has_text(css("select[required]"), "Someone who has left the council")
    tab.type("Title", "Summit")
    tab.click("Save and review")
    expect tab.has_text(css(".field-error"), "isn't a council member")

    enable(admin, "Di")
    expect ana.send(opening) == 1
  })
}
