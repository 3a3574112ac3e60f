// This build starts on data from before seats were on the record, when a vote could be withdrawn at
// any time, or closed by someone on its roll, and had no payee, quorum or links.
import test_tabs { css, open_tab }
import time
import server/members
import server/private_rows { Private }
import server/rules
import server/saved_state
import server/scenarios
import server/store
import ../share/ballot { Ballot, Choice }
import ../share/terms { Amount, Details, Title }
import ./employers { Declaration }
import ./proposal { Ending, Outcome, Voter }
import ./state { Person }
import ./helpers/accounts { signed_in }
import ./helpers/earlier_builds { add_earlier_account, after_upgrade }
import ./helpers/screens { attendance, prompts, quorum_on, seat_entries, totals }

data Terms { title: Title, amount: Amount, details: Details = "", vote_by: time.Date? = none }
data Opening { terms: Terms, proposer_id: Text, at: Moment, roll: Map<Text, Voter> }
data Proposal { opening: Opening, ballots: Map<Text, Ballot> = Map(), ending: Ending? = none }

// The tables that matter here, as that release had them, but with no rules.
type EarlierState {
  people: store.Table<Text, Person> = store.Table(),
  declarations: store.Table<Text, List<Declaration>> = store.Table(),
  drafts: store.Table<(Text, Text), Private<Terms>> = store.Table(),
  proposals: store.Table<Int, Proposal> = store.Table(),
}

EarlierState is store.Tables

EarlierState is saved_state.Stored {
  keeps_members = true

  fn rules(_before: EarlierState, _after: EarlierState, edit _tx: saved_state.Tx) {}
}

const earlier_database = saved_state.Database<EarlierState>.new()
const names: List<Text> = ["Ana", "Ben", "Cy", "Di", "Eve"]

// Ana, Ben and Cy work for Acme. Ana makes the first choice, and so on.
fn proposal_by_ana(title: Title, choices: [Choice], ended: (Outcome, Text)?) -> Proposal {
  roll = Map.of(names, name => {
    (
      name,
      Voter { name, employer: if name is "Di" | "Eve" { none } else { employers.named("Acme") } },
    )
  })

  at = Clock.now()
  var saved = Proposal {
    opening: Opening { terms: Terms { title, amount: 300 }, proposer_id: "Ana", at, roll },
    ending: ended.map(((outcome, by_id)) => Ending { outcome, by_id, at, note: "" }),
  }

  for i, choice in choices { saved.ballots[names[i]] = Ballot { choice } }
  saved
}

// Ben has been made an administrator, and Eve has been disabled.
fn save_earlier_record() {
  with saved_state.Store = earlier_database.open(saved_state.Options {}) {
    earlier_database.change(rules.no_caller(), (db, _) => {
      for name in names {
        db.people.put(name, Person { name, is_seated: name is not "Ben" | "Eve" })
      }

      db.proposals.put(1, proposal_by_ana("Logo", [:yes, :yes, :yes], (:withdrawn, "Ana")))
      db.proposals.put(
        2,
        proposal_by_ana("Sprint", [:yes, :yes, :yes, :no, :no], (:withdrawn, "Ana")),
      )
      db.proposals.put(3, proposal_by_ana("Cloud", [:yes, :yes, :yes, :no], (:passed, "Ben")))
      db.proposals.put(4, proposal_by_ana("Docs", [:yes, :yes, :yes, :no], none))
    })
  }
}

// One proposal passed on one yes, and another is open with one. Ana has an account, and a draft.
fn save_thin_votes() {
  with saved_state.Store = earlier_database.open(state.store_options) {
    password = members.hash_password("a-password", earlier_database)
    earlier_database.change(rules.no_caller(), (db, tx) => {
      ana_id = add_earlier_account(edit tx, earlier_database, "Ana", password)
      council: [(Str, Str?)] = [
        ("Ana", "Acme"), ("Ben", "Acme"), ("Cy", "Acme"), ("Di", "Birch Labs"),
        ("Eve", "Birch Labs"), ("Fay", "Cedar"), ("Gus", none),
      ]
      for (name, typed) in council {
        id: Text = if name == "Ana" { ana_id } else { name }
        db.people.put(id, Person { name, is_seated: true })
        db.declarations.put(id, [
          Declaration { employer: typed.map(firm => employers.named(firm)), at: tx.now },
        ])
      }

      db.proposals.put(1, proposal_by_ana("Logo", [:yes], (:passed, "Olga")))
      db.proposals.put(2, proposal_by_ana("Docs", [:yes], none))
      db.drafts.put((ana_id, "1"), Private(ana_id, Terms { title: "Sprint", amount: 500 }))
    })
  }
}

test "votes that ended in ways that are now refused are shown as they were"
    with scenarios, test_tabs {
  after_upgrade(save_earlier_record, () => {
    tab = open_tab("/")
    expect tab.texts(css("tbody td")).chunks(6).map(row => row.join(" | ")) == [
      "Cloud | Mar 1, 2027 | $300 | 3 yes, 1 no | 2 yes, 1 no | Passed",
      "Sprint | Mar 1, 2027 | $300 | 3 yes, 2 no | 2 yes, 2 no | Withdrawn",
      "Logo | Mar 1, 2027 | $300 | 3 yes, 0 no | 2 yes, 0 no | Withdrawn",
    ]

    tab.visit("/proposals/1")
    expect tab.has_text(css(".record"), "Withdrawn by Ana") and totals(tab) == ["3", "0", "2", "0"]
    tab.visit("/proposals/3")
    expect tab.has_text(css(".record"), "Closed by Ben") and tab.is_visible("It passed.")

    // Eve has no entry, but the open vote still knows not to wait for her.
    admin = signed_in("admin")
    expect seat_entries("/council").is_empty() and seat_entries("/proposals/4").is_empty()
    expect open_tab("/council").is_visible("No names are linked.")
    expect prompts(admin) == ["Ready to close"]
    expect attendance(admin, 4) == "Lost their seat without voting: Eve."
  })
}

test "earlier votes need no quorum, but an earlier draft opens under the new rules"
    with scenarios, test_tabs {
  after_upgrade(save_thin_votes, () => {
    tab = signed_in("admin").open_tab("/proposals/2")
    expect tab.is_visible("It would pass if it closed now.") and tab.count(css("form .alert")) == 0
    tab.click("Close the vote")
    expect tab.is_visible("Close this vote as passed?")
    tab.click("Close it for good")
    for number in [1, 2] {
      tab.visit("/proposals/{number}")
      expect tab.is_visible("It passed.") and tab.is_visible("No payee was named.")
      expect quorum_on(number) == "This vote opened before quorums were required, and needs none."
    }

    draft = signed_in("Ana").open_tab("/drafts/1")
    draft.click("Open the vote")
    expect draft.address() == "/proposals/3" and draft.is_visible("No payee was named.")
    expect quorum_on(3).starts_with("Turnout: 0 of 6 votes in play. A quorum needs 4 of 6,")
  })
}
