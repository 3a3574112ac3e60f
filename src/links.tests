// Administrators make and remove links, on the public record.
import tasks
import server/scenarios { TestClient, anonymous }
import ./account { signed_in }
import ./council { seated }
import ./main { play }
import ./people { invited }
import ./turnout { Cast }

with scenarios

pub const short_name = "UC Berkeley"
pub const long_name = "University of California, Berkeley"

// Olga is an administrator. Four colleagues have declared two names, and nothing is linked.
pub fn split_colleagues() -> Cast {
  Cast {
    olga: invited("Olga", :admin).0,
    ana: seated("Ana", short_name),
    ben: seated("Ben", short_name),
    cy: seated("Cy", long_name),
    di: seated("Di", long_name),
    eve: seated("Eve", "Cedar"),
    fay: seated("Fay", none),
    gus: seated("Gus", none),
  }
}

pub fn linked(admin: TestClient, first: EmployerName, second: EmployerName) {
  admin.send(Server.links.make(first, second))
}

fn record_size() -> Int { anonymous().send(Server.links.history()).size }

test "a link that's needless, has a refused name or isn't an administrator's leaves no entry" {
  play(() => {
    Cast { olga, ana, .. } = split_colleagues()
    linked(olga, short_name, long_name)
    linked(olga, "Cal", "uc berkeley, inc.")
    expect linked(olga, "Cal", long_name) fails e
      and e.message
        == "Those names already count as one employer, since the links that stand join them."
    expect linked(olga, short_name, "U.C. Berkeley") fails e
      and e.message == "Those names already count as one employer, since their spellings match."
    for name in ["None", "???", "\u{202e}emcA"] {
      expect linked(olga, "Cedar", name) fails e and e.kind is :invalid and e.field == "second"
      expect linked(olga, name, "Cedar") fails e and e.kind is :invalid and e.field == "first"
    }

    for name in ["", " ", "a".repeat(101)] {
      expect olga.post("/_calls/links/make", "\{\"first\":\"Cedar\",\"second\":\"{name}\"}")
        .contains("up to 100 characters")
    }

    expect linked(ana, "Cedar", "Birch") fails e and e.kind is :forbidden
    expect ana.send(Server.links.remove(1)) fails e and e.kind is :forbidden
    expect linked(anonymous(), "Cedar", "Birch") fails e and e.kind is :signed_out
    expect anonymous().send(Server.links.remove(1)) fails e and e.kind is :signed_out
    expect record_size() == 2 and anonymous().send(Server.links.standing()).size == 2
  })
}

test "a removal that arrives late doesn't undo a link that has been made again" {
  play(() => {
    admin = signed_in("admin")
    linked(admin, "Acme", "Birch")
    admin.send(Server.links.remove(1))
    linked(admin, " Acme ", "Birch")
    expect admin.send(Server.links.remove(1)) fails e and e.kind is :not_found
    expect admin.send(Server.links.standing())
      == [Standing { id: 3, link: Link { first: "Acme", second: "Birch" } }]
    expect record_size() == 3
  })
}

test "when three administrators close a circle of links at the same moment, one is refused" {
  set_time_limit(2m)
  play(() => {
    admins = [signed_in("admin"), invited("olga", :admin).0, invited("pia", :admin).0]
    names: List<EmployerName> = ["Acme", "Birch", "Cedar", "Acme"]
    replies = simulate(only: [], () => tasks.map_index(3, i => {
      admins[i].post_call(Server.links.make(names[i], names[i + 1]))
    }))

    expect replies.count(reply => reply.status() == 200) == 2 and record_size() == 2
    expect replies.count(reply => reply.contains("already count as one")) == 1
  })
}

test "when two administrators remove a link at the same moment, that has one entry" {
  set_time_limit(2m)
  play(() => {
    admins = [signed_in("admin"), invited("olga", :admin).0]
    linked(admins[0], "Acme", "Birch")
    removing = Server.links.remove(1)
    replies = simulate(only: [], () => tasks.map_index(2, i => admins[i].post_call(removing)))
    expect replies.map(reply => reply.status()).sorted() == [200, 404] and record_size() == 2
  })
}
