// This build starts on data from before seats were on the record, when a vote could be withdrawn at
// any time, or closed by someone on its roll.
import test_tabs { css, open_tab }
import server/rules
import server/saved_state
import server/scenarios { run_command, start }
import server/store
import ../share/ballot { Ballot, Choice }
import ../share/terms { Terms, Title }
import ./account { signed_in }
import ./employers
import ./main
import ./proposal { Ending, Opening, Outcome, Proposal, Voter }
import ./proposals { prompts, totals }
import ./seats { attendance, entries }
import ./state { Person }

// The tables that matter here, as that release had them, but with no rules.
type EarlierState {
  people: store.Table<Text, Person> = store.Table(),
  proposals: store.Table<Int, Proposal> = store.Table(),
}

EarlierState is store.Tables

EarlierState is saved_state.Stored {
  fn rules(_before: EarlierState, _after: EarlierState, edit _tx: saved_state.Tx) {}
}

const earlier_database = saved_state.Database<EarlierState>.new()
const names: List<Text> = ["Ana", "Ben", "Cy", "Di", "Eve"]

// Ana, Ben and Cy work for Acme. Ana makes the first choice, and so on.
fn proposal_by_ana(title: Title, choices: [Choice], ended: (Outcome, Text)?) -> Proposal {
  roll = Map.of(names, name => {
    (
      name,
      Voter { name, employer: if name is "Di" | "Eve" { none } else { employers.named("Acme") } },
    )
  })

  at = Clock.now()
  var saved = Proposal {
    opening: Opening { terms: Terms { title, amount: 300 }, proposer_id: "Ana", at, roll },
    ending: ended.map(((outcome, by_id)) => Ending { outcome, by_id, at, note: "" }),
  }

  for i, choice in choices { saved.ballots[names[i]] = Ballot { choice } }
  saved
}

// Ben has been made an administrator, and Eve has been disabled.
fn save_earlier_record() {
  with saved_state.Store = earlier_database.open(saved_state.Options {}) {
    earlier_database.change(rules.no_caller(), (db, _) => {
      for name in names {
        db.people.put(name, Person { name, is_seated: name is not "Ben" | "Eve" })
      }

      db.proposals.put(1, proposal_by_ana("Logo", [:yes, :yes, :yes], (:withdrawn, "Ana")))
      db.proposals.put(
        2,
        proposal_by_ana("Sprint", [:yes, :yes, :yes, :no, :no], (:withdrawn, "Ana")),
      )
      db.proposals.put(3, proposal_by_ana("Cloud", [:yes, :yes, :yes, :no], (:passed, "Ben")))
      db.proposals.put(4, proposal_by_ana("Docs", [:yes, :yes, :yes, :no], none))
    })
  }
}

fn either_build() -> u8 {
  if Env.get("BUILD") != "earlier" { return main.main() }
  save_earlier_record() catch e { panic("the earlier record wasn't saved: {e}") }
  0
}

test "votes that ended in ways that are now refused are shown as they were"
    with scenarios, test_tabs {
  settings: [Str] = [
    "BUILD=earlier", "DATA=data", "ADMIN_EMAIL=admin@example.com", "ADMIN_PASSWORD=a-password",
  ]
  scenarios.run(either_build, autostart: false, settings: settings, () => {
    expect run_command("").exit_code == 0
    start(["BUILD=this"])

    tab = open_tab("/")
    expect tab.texts(css("tbody td")).chunks(6).map(row => row.join(" | ")) == [
      "Cloud | Mar 1, 2027 | $300 | 3 yes, 1 no | 2 yes, 1 no | Passed",
      "Sprint | Mar 1, 2027 | $300 | 3 yes, 2 no | 2 yes, 2 no | Withdrawn",
      "Logo | Mar 1, 2027 | $300 | 3 yes, 0 no | 2 yes, 0 no | Withdrawn",
    ]

    tab.visit("/proposals/1")
    expect tab.has_text(css(".record"), "Withdrawn by Ana") and totals(tab) == ["3", "0", "2", "0"]
    tab.visit("/proposals/3")
    expect tab.has_text(css(".record"), "Closed by Ben") and tab.is_visible("It passed.")

    // Eve has no entry, but the open vote still knows not to wait for her.
    admin = signed_in("admin")
    expect entries("/council").is_empty() and entries("/proposals/4").is_empty()
    expect prompts(admin) == ["Ready to close"]
    expect attendance(admin, 4) == "Lost their seat without voting: Eve."
  })
}
