import test_tabs { css, open_tab }
import server/scenarios { wait }
import ./main { play }
import ./voting
import ./helpers/accounts { invited, signed_in }
import ./helpers/actions { closed, opened, seated, voted }
import ./helpers/screens { shown }

with scenarios, test_tabs

test "only income that stands and proposals that passed move the balance" {
  play(() => {
    (ann, admin) = (seated("ann", none), signed_in("admin"))
    bo = seated("bo", none)
    admin.send(Server.funds.record("Grant", 10_000))
    voted(ann, opened(ann, "Sprint", 1_000.25), :yes)
    voted(ann, opened(ann, "Booth", 200), :no)
    voted(ann, opened(ann, "Logo", 30), :yes)
    voted(ann, opened(ann, "Stickers", 4), :yes)
    for number in [1, 2] {
      voted(bo, number, :abstain)
      closed(admin, number)
    }

    ann.send(Server.voting.withdraw(3, ""))

    wait(1m)
    tab = admin.open_tab("/funds")
    tab.type("Where it came from", "Typo")
    tab.type("Amount in US dollars", "50000")
    tab.click("Record it")
    expect tab.texts(css(".stats dd")) == ["$60,000", "$1,000.25", "$58,999.75", "$4"]
    tab.click("Strike out Typo")
    tab.click("Strike it out")
    expect tab.texts(css(".stats dd")) == ["$10,000", "$1,000.25", "$8,999.75", "$4"]
    expect tab.texts(css("tbody td")).chunks(5).map(row => row[..4].join(" | ")) == [
      "Typo | Struck out | Mar 1, 2027 | $50,000",
      "Sprint | Approved spending | Mar 1, 2027 | -$1,000.25",
      "Grant | Income | Mar 1, 2027 | $10,000",
    ]
  })
}

test "a proposal for more than is left carries a warning, and can still pass" {
  play(() => {
    (ann, admin) = (seated("ann", none), signed_in("admin"))
    bo = seated("bo", none)
    admin.send(Server.funds.record("Grant", 500))
    expect open_tab("/proposals/{opened(ann, "Sprint", 500)}").count(css(".shortfall")) == 0
    voted(ann, opened(ann, "Summit", 620), :yes)
    expect open_tab("/proposals/2").texts(css(".shortfall"))
      == ["This asks for $120 more than the project has left."]
    voted(bo, 2, :yes)
    closed(admin, 2)
    expect ann.send(Server.funds.balance()).left == -120
    expect open_tab("/proposals/1").has_text(css(".shortfall"), "$500 more")
  })
}

test "a member can't record income or strike it out" {
  play(() => {
    ann = seated("ann", none)
    signed_in("admin").send(Server.funds.record("Grant", 500))
    tab = ann.open_tab("/funds")
    expect not tab.is_visible("Record it") and not tab.is_visible("Strike out Grant")
    expect ann.send(Server.funds.record("Gift", 5)) fails e and e.kind is :forbidden
    striking = Server.funds.strike_out(ann.send(Server.funds.ledger())[0].id)
    expect ann.send(striking) fails e and e.kind is :forbidden
  })
}

test "striking out an entry twice is accepted, and takes it off once" {
  play(() => {
    olga = invited("Olga", :admin).0
    olga.send(Server.funds.record("Grant", 500))
    wait(1m)
    olga.send(Server.funds.record("Typo", 200))
    striking = Server.funds.strike_out(olga.send(Server.funds.ledger())[0].id)
    for _ in 0..2 { olga.send(striking) }
    expect shown("/funds", ".stats dd") == ["$500", "$0", "$500", "$0"]
    expect shown("/funds", "tbody td").chunks(4).map(row => row.join(" | "))
      == ["Typo | Struck out | Mar 1, 2027 | $200", "Grant | Income | Mar 1, 2027 | $500"]
  })
}
