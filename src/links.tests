// Administrators make and remove links, on the public record.
import tasks
import test_tabs { css, open_tab }
import server/scenarios { anonymous, kill, start, wait }
import ./main { play }
import ./helpers/accounts { invited, signed_in }
import ./helpers/actions { linked, opened }
import ./helpers/councils { Cast, long_name, short_name, split_colleagues }
import ./helpers/screens { quorum_on }

with scenarios

fn record_size() -> Int { anonymous().send(Server.links.history()).size }

const berkeley_link = "“UC Berkeley” and “University of California, Berkeley”"

test "an administrator links two suggested names, which everyone sees after a restart"
    with test_tabs {
  play(() => {
    Cast { olga, ana, .. } = split_colleagues()
    expect open_tab("/council").is_visible("No names are linked.")
    wait(10m)
    office = olga.open_tab("/council")
    office.type("One name", "uc b")
    office.click(css("[role=option]", text: short_name))
    office.type("Another name for it", "univ")
    office.click(css("[role=option]", text: long_name))
    office.set_network(each(:ok, :lost_reply(1)))
    office.click("Link them as one employer")
    wait(45s)
    expect office.value("One name") == "" and office.value("Another name for it") == ""
    kill()
    start([])

    for tab in [open_tab("/council", browser: "visitor"), ana.open_tab("/council")] {
      expect tab.texts(css(".links li")) == [berkeley_link]
      expect tab.texts(css(".link-changes div, .link-changes time"))
        == ["Olga linked {berkeley_link}", "Mar 1, 2027, 9:10 AM"]
      expect not tab.is_visible("Link two names") and tab.count(css(".links button")) == 0
    }
  })
}

test "the form says why a link is refused" with test_tabs {
  play(() => {
    (name, reason) = each(
      ("", "Enter a name"),
      ("None", "isn't an employer"),
      ("CEDAR Inc.", "already count as one"),
    )
    tab = signed_in("admin").open_tab("/council")
    tab.type("One name", "Cedar")
    tab.type("Another name for it", name)
    tab.click("Link them as one employer")
    expect tab.has_text(css("form"), reason) and record_size() == 0
  })
}

test "an administrator removes a mistaken link, and the other remains" with test_tabs {
  play(() => {
    Cast { olga, ana, .. } = split_colleagues()
    linked(olga, short_name, long_name)
    linked(olga, "Cedar", short_name)
    (office, tab) = (olga.open_tab("/council"), open_tab("/council", browser: "visitor"))
    expect tab.texts(css(".group h2")) == ["{short_name} / {long_name} / Cedar", "No employer"]
    expect tab.is_visible("Capped at 2 votes: 2/5 each if all 5 vote")

    office.click("Remove the link between “Cedar” and “UC Berkeley”")
    office.click("Remove the link")
    wait(5s)
    expect tab.texts(css(".group h2, .member")) == [
      "{short_name} / {long_name}",
      "Ana",
      "Ben",
      "Cy",
      "Di",
      "Cedar",
      "Eve",
      "No employer",
      "Fay",
      "Gus",
    ]
    expect tab.texts(css(".links li")) == [berkeley_link]
    expect tab.texts(css(".link-changes div")) == [
      "Olga removed the link between “Cedar” and “UC Berkeley”",
      "Olga linked “Cedar” and “UC Berkeley”",
      "Olga linked {berkeley_link}",
    ]
    expect quorum_on(opened(ana)).contains("A quorum needs 3 of 5,")
  })
}

test "the Rules screen mentions links" with test_tabs {
  play(() => {
    expect open_tab("/rules").has_text(css(".rules"), "link two names as one employer")
  })
}

test "a link that's needless, has a refused name or isn't an administrator's leaves no entry" {
  play(() => {
    Cast { olga, ana, .. } = split_colleagues()
    linked(olga, short_name, long_name)
    linked(olga, "Cal", "uc berkeley, inc.")
    expect linked(olga, "Cal", long_name) fails e
      and e.message
        == "Those names already count as one employer, since the links that stand join them."
    expect linked(olga, short_name, "U.C. Berkeley") fails e
      and e.message == "Those names already count as one employer, since their spellings match."
    for name in ["None", "???", "\u{202e}emcA"] {
      expect linked(olga, "Cedar", name) fails e and e.kind is :invalid and e.field == "second"
      expect linked(olga, name, "Cedar") fails e and e.kind is :invalid and e.field == "first"
    }

    for name in ["", " ", "a".repeat(101)] {
      expect olga.post("/_calls/links/make", "\{\"first\":\"Cedar\",\"second\":\"{name}\"}")
        .contains("up to 100 characters")
    }

    expect linked(ana, "Cedar", "Birch") fails e and e.kind is :forbidden
    expect ana.send(Server.links.remove(1)) fails e and e.kind is :forbidden
    expect linked(anonymous(), "Cedar", "Birch") fails e and e.kind is :signed_out
    expect anonymous().send(Server.links.remove(1)) fails e and e.kind is :signed_out
    expect record_size() == 2 and anonymous().send(Server.links.standing()).size == 2
  })
}

test "a removal that arrives late doesn't undo a link that has been made again" {
  play(() => {
    admin = signed_in("admin")
    linked(admin, "Acme", "Birch")
    admin.send(Server.links.remove(1))
    linked(admin, " Acme ", "Birch")
    expect admin.send(Server.links.remove(1)) fails e and e.kind is :not_found
    expect admin.send(Server.links.standing())
      == [Standing { id: 3, link: Link { first: "Acme", second: "Birch" } }]
    expect record_size() == 3
  })
}

test "when three administrators close a circle of links at the same moment, one is refused" {
  set_time_limit(2m)
  play(() => {
    admins = [signed_in("admin"), invited("olga", :admin).0, invited("pia", :admin).0]
    names: List<EmployerName> = ["Acme", "Birch", "Cedar", "Acme"]
    replies = simulate(only: [], () => tasks.map_index(3, i => {
      admins[i].post_call(Server.links.make(names[i], names[i + 1]))
    }))

    expect replies.count(reply => reply.status() == 200) == 2 and record_size() == 2
    expect replies.count(reply => reply.contains("already count as one")) == 1
  })
}

test "when two administrators remove a link at the same moment, that has one entry" {
  set_time_limit(2m)
  play(() => {
    admins = [signed_in("admin"), invited("olga", :admin).0]
    linked(admins[0], "Acme", "Birch")
    removing = Server.links.remove(1)
    replies = simulate(only: [], () => tasks.map_index(2, i => admins[i].post_call(removing)))
    expect replies.map(reply => reply.status()).sorted() == [200, 404] and record_size() == 2
  })
}
