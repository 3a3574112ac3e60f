// How a name is written doesn't get anyone past the cap or a recusal.
import test_tabs { css, open_tab }
import server/scenarios
import ./employers { EmployerName }
import ./main { play }
import ./helpers/actions {
  all_voted, closed, declare_for, drafted, linked, opened, opened_paying, paying, voted,
}
import ./helpers/councils {
  Cast, both_names, four_colleagues_at, long_name, short_name, split_colleagues, vote_four_to_three,
}
import ./helpers/screens { quorum_on, recusals_on, shown, totals }

with scenarios, test_tabs

test "those who declare a name with its ending spelled out are recused from paying it" {
  play(() => {
    Cast { olga, ana, ben, cy, di, eve, .. } = four_colleagues_at("Amazon EU S.à r.l.")
    expect quorum_on(opened_paying(ana, :organization("Amazon EU")))
      .contains("A quorum needs 2 of 3,")
    expect recusals_on(1).size == 4
    for member in [ana, ben, cy, di] {
      expect voted(member, 1, :yes) fails e and e.message.starts_with("You're recused")
    }

    voted(eve, 1, :no)
    closed(olga, 1)
    expect shown("/proposals/1", ".status-badge") == ["No quorum"]
  })
}

test "colleagues share a cap, however each spells out their employer's ending" {
  play(() => {
    cast = four_colleagues_at("Amazon EU")
    declare_for(cast.cy, "Amazon EU S.à r.l.")
    declare_for(cast.di, "Amazon EU S.a r.l")
    expect shown("/council", ".group h2, .member")
      == ["Amazon EU", "Ana", "Ben", "Cy", "Di", "Cedar", "Eve", "No employer", "Fay", "Gus"]
    vote_four_to_three(cast, opened(cast.ana))
    tab = open_tab("/proposals/1")
    expect tab.texts(css(".status-badge")) == ["Failed"] and totals(tab) == ["4", "3", "2", "3"]
  })
}

// Tries the name as Di's employer, as Ana's payee, and on each side of a link.
fn expect_refused(cast: Cast, name: EmployerName, reason: Str) {
  expect declare_for(cast.di, name) fails e and e.message.contains(reason)
  expect drafted(cast.ana, paying(:organization(name))) fails e and e.message.contains(reason)
  expect linked(cast.olga, name, "Cal") fails e and e.message.contains(reason)
  expect linked(cast.olga, "Cal", name) fails e and e.message.contains(reason)
}

test "a linked group's heading is refused as a name, and so is a name on two lines" {
  play(() => {
    cast = split_colleagues()
    Cast { olga, ana, ben, cy, di, eve, fay, .. } = cast
    linked(olga, short_name, long_name)
    for name in [both_names, "Acme\nCedar"] { expect_refused(cast, name, "one name alone") }

    all_voted([ana, ben, cy, di, eve, fay], opened(ana), [:yes, :yes, :yes, :yes, :no, :no])
    closed(olga, 1)
    expect shown("/proposals/1", ".count b, .status-badge") == ["4", "2", "2", "2", "Failed"]
  })
}

// The headings are read from the page, so this would notice a new way of joining names.
test "copying a heading from the page never starts another group" {
  play(() => {
    Cast { olga, ana, gus, .. } = split_colleagues()
    linked(olga, short_name, long_name)
    if each(false, true) { linked(olga, long_name, "Cedar") }
    groups = shown("/council", ".group h2")
    for heading in groups + shown("/proposals/{opened(ana)}", ".delegation h3") {
      _ = declare_for(gus, heading) catch e { expect e.kind is :invalid }
      expect shown("/council", ".group h2") == groups
    }
  })
}

test "a word that mixes alphabets is refused, but a name may have a word in each" {
  play(() => {
    cast = four_colleagues_at("Acme")
    mixed: List<EmployerName> = [
      "A\u{3f2}me",
      "A\u{200b}\u{3f2}\u{200b}me",
      "N\u{3bd}idia",
      "\u{50c}oogle",
      "Inte\u{4cf}",
    ]
    for name in mixed {
      expect_refused(cast, name, "mixes Latin, Greek or Cyrillic letters")
    }

    tab = cast.di.open_tab("/council")
    tab.type("Who employs you now?", mixed[0])
    tab.click("Declare")
    expect tab.has_text(css(".field-error"), "mixes Latin, Greek or Cyrillic letters")
    expect tab.texts(css(".group h2, .member"))
      == ["Acme", "Ana", "Ben", "Cy", "Di", "Cedar", "Eve", "No employer", "Fay", "Gus"]

    for name in ["Novo Nordisk A/S", "Яндекс Cloud", "Εθνική"] {
      declare_for(cast.gus, name)
      expect shown("/council", ".group h2").has(name)
    }
  })
}

test "initials that spell a longer ending part colleagues, until their names are linked" {
  set_time_limit(2m)
  play(() => {
    cast = four_colleagues_at("Studio A")
    for member in [copy cast.cy, copy cast.di] { declare_for(member, "Studio A S.A.") }
    expect shown("/council", ".group h2, .member")[..6]
      == ["Studio A", "Ana", "Ben", "Studio A S.A.", "Cy", "Di"]
    vote_four_to_three(cast, opened(cast.ana))
    linked(cast.olga, "Studio A", "Studio A S.A.")
    vote_four_to_three(cast, opened(cast.ana))
    expect shown("/proposals/1", ".count b, .status-badge") == ["4", "3", "4", "3", "Passed"]
    expect shown("/proposals/2", ".count b, .status-badge") == ["4", "3", "2", "3", "Failed"]
  })
}

test "a name with two faults gets one message" {
  play(() => {
    Cast { olga, di, .. } = four_colleagues_at("Acme")
    expect declare_for(di, "N / A") fails e
      and e.message
        == "If nobody employs you, press “I have no employer”. Otherwise, give its full name."
    expect declare_for(di, "A\u{3f2}me / Cedar") fails e
      and e.message == "Enter one name alone, with no line break and no space next to a slash."
    expect linked(olga, "???", "Cal") fails e and e.message == "Enter an employer's name."
  })
}
