import tasks
import test_tabs { css, open_tab }
import server/scenarios { TestClient, anonymous, checkpoint, kill, start, wait }
import ./council
import ./main { play }
import ./people
import ./reset
import ./roles { Role }
import ./helpers/accounts { disable, email_of, id_of, invited, mailed_code, signed_in }
import ./helpers/screens { seat_entries }

test "an admin invites another, demotes them, and disables them" with scenarios, test_tabs {
  play(() => {
    (office, since) = (signed_in("admin").open_tab("/council"), checkpoint())
    office.click("People")
    office.type("Their name", "ann")
    office.type("Their email", "ann@example.com")
    office.type("Their role", "Administrator")
    office.click("Invite")
    anonymous().send(Server.reset.set_password(mailed_code("ann", since), "a-password"))

    ann = signed_in("ann")
    expect ann.send(Server.people.list()).size == 2
    office.click("Change ann@example.com")
    office.click("Make steering member")
    expect ann.send(Server.people.list()) fails e and e.kind is :forbidden
    office.click("Change ann@example.com")
    office.click("Disable")
    expect ann.send(Server.people.list()) fails e and e.kind is :signed_out
  })
}

test "a member can't invite anyone, give a role or disable a colleague" with scenarios {
  play(() => {
    ((ann, ann_id), (_, bo_id)) = (invited("ann"), invited("bo"))
    inviting = Server.people.invite("cy", "cy@example.com", :member)
    expect ann.send(inviting) fails e and e.kind is :forbidden
    expect ann.send(Server.people.set_role(ann_id, :admin)) fails e and e.kind is :forbidden
    expect ann.send(Server.people.set_disabled(bo_id, true)) fails e and e.kind is :forbidden
  })
}

test "an admin can disable another, even the first, but not themselves" with scenarios {
  play(() => {
    ((ann, ann_id), first) = (invited("ann", :admin), signed_in("admin"))
    ann.send(Server.people.set_disabled(id_of(ann, "admin"), true))
    expect first.send(Server.people.list()) fails e and e.kind is :signed_out
    expect ann.send(Server.people.set_disabled(ann_id, true)) fails e and e.kind is :forbidden
  })
}

test "a seat follows an invitation that's sent again or withdrawn" with scenarios {
  play(() => {
    admin = signed_in("admin")
    for role in [Role.member, :admin, :member] {
      admin.send(Server.people.invite("ann", email_of("ann"), role))
      expect admin.send(Server.council.members()).undeclared.has("ann") == (role is :member)
    }

    admin.send(Server.people.withdraw(id_of(admin, "ann")))
    expect admin.send(Server.council.members()).undeclared.is_empty()
  })
}

// ## Names

const name_is_taken = "Another account has that name. Add something to tell them apart."

fn names_listed(admin: TestClient) -> List<Text> {
  admin.send(Server.people.list()).map(person => person.name).sorted()
}

test "an invitation is refused under the name of anyone who has joined, and sends no mail"
    with scenarios, test_tabs {
  play(() => {
    (olga, _, _) = (invited("Olga", :admin).0, invited("Ana"), invited("Gus"))
    disable(olga, "Gus")
    (office, since) = (olga.open_tab("/people"), checkpoint())
    office.type("Their name", each("Olga", " ana ", "Gus"))
    office.type("Their email", "new@example.com")
    office.click("Invite")
    expect office.texts(css(".field-error")) == [name_is_taken]
    wait(5m)
    expect since.outgoing_calls("MAIL new@example.com").is_empty()
    expect names_listed(olga) == ["Administrator", "Ana", "Gus", "Olga"]
  })
}

test "an invitation holds its name until it's withdrawn, and can be sent again under it"
    with scenarios {
  play(() => {
    (olga, _) = (invited("Olga", :admin).0, invited("Ana"))
    for _ in 0..2 {
      since = checkpoint()
      olga.send(Server.people.invite("Ana Ruiz", email_of("Ana Ruiz"), :member))
      _ = mailed_code("Ana Ruiz", since)
    }

    namesake = Server.people.invite("ana  ruiz", "other@example.com", :member)
    expect olga.send(namesake) fails e and e.message == name_is_taken
    olga.send(Server.people.withdraw(id_of(olga, "Ana Ruiz")))
    olga.send(namesake)
    expect names_listed(olga) == ["Administrator", "Ana", "Olga", "ana  ruiz"]
  })
}

test "an invitation that's refused another's name keeps its own, with its role and its link"
    with scenarios {
  play(() => {
    (admin, _, since) = (signed_in("admin"), invited("Ana"), checkpoint())
    admin.send(Server.people.invite("Bo", email_of("Bo"), :member))
    code = mailed_code("Bo", since)
    expect admin.send(Server.people.invite("Ana", email_of("Bo"), :admin)) fails e
      and e.message == name_is_taken
    anonymous().send(Server.reset.set_password(code, "a-password"))
    expect signed_in("Bo").send(Server.account.me()) is some(me)
      and me.name == "Bo"
      and me.role is :member
  })
}

test "when two administrators invite one name at the same moment, one is refused" with scenarios {
  set_time_limit(2m)
  play(() => {
    admins = [signed_in("admin"), invited("Olga", :admin).0]
    replies = simulate(only: [], () => tasks.map_index(2, i => {
      admins[i].post_call(Server.people.invite("Ana", "ana{i}@example.com", :member))
    }))

    expect replies.count(reply => reply.contains(name_is_taken)) == 1
    expect names_listed(admins[0]) == ["Administrator", "Ana", "Olga"]
  })
}

test "ADMIN_EMAIL's administrator takes the first name that's free" {
  (names, free) = each<(List<UserName>, Text)>(
    (["Administrator 2"], "Administrator"),
    (["administrator", "Administrator 3"], "Administrator 2"),
    (["Administrator", " ADMINISTRATOR  2"], "Administrator 3"),
  )

  var db = State {}
  for name in names { db.people.put(name, state.Person { name, is_seated: true }) }
  expect free_admin_name(db) == free
}

test "a second ADMIN_EMAIL adds an administrator whom the record tells from the first"
    with scenarios, test_tabs {
  play(() => {
    _ = invited("Gus")
    for _ in 0..2 {
      kill()
      start(["ADMIN_EMAIL=second@example.com"])
      expect names_listed(signed_in("second")) == ["Administrator", "Administrator 2", "Gus"]
    }

    second = signed_in("second")
    expect second.open_tab("/people").has_text(css("main .list"), "Administrator 2")
    disable(second, "Gus")
    expect seat_entries("/council") == ["Administrator 2 took away Gus's seat"]
  })
}
