// This build starts on data from before names were checked as they are today, and before
// "S.à r.l." was dropped.
import test_tabs { open_tab }
import server/members
import server/password_reset
import server/private_rows { Private }
import server/rules
import server/saved_state
import server/scenarios { TestClient }
import server/store
import ../share/ballot { Ballot }
import ../share/terms { Terms }
import ./chains { Link }
import ./employers { Declaration, Employer }
import ./people
import ./proposal { Ending, Opening, Proposal, Voter }
import ./state { Person }
import ./helpers/accounts { signed_in }
import ./helpers/actions { all_voted, closed, opened, opened_paying, paying }
import ./helpers/earlier_builds { add_earlier_account, after_upgrade }
import ./helpers/screens { recusals_on, shown }

with scenarios, test_tabs

// The tables that matter here, with no rules.
type EarlierState {
  people: store.Table<Text, Person> = store.Table(),
  declarations: store.Table<Text, List<Declaration>> = store.Table(),
  drafts: store.Table<(Text, Text), Private<Terms>> = store.Table(),
  proposals: store.Table<Int, Proposal> = store.Table(),
  links: store.Table<Int, Link> = store.Table(),
}

EarlierState is store.Tables

EarlierState is saved_state.Stored {
  keeps_members = true
  keeps_jobs = true

  fn rules(_before: EarlierState, _after: EarlierState, edit _tx: saved_state.Tx) {}
}

const earlier_database = saved_state.Database<EarlierState>.new()

// These have the keys that the earlier release gave them.
const amazon = Employer { name: "Amazon EU", key: "amazoneu" }
const amazon_sarl = Employer { name: "Amazon EU S.à r.l.", key: "amazoneusarl" }

const council: List<(Text, Employer?)> = [
  ("Ana", amazon),
  ("Ben", amazon),
  ("Cy", amazon_sarl),
  ("Di", amazon_sarl),
  ("Eve", Employer { name: "Cedar", key: "cedar" }),
  ("Fay", none),
  ("Gus", Employer { name: "Cedar / Oak", key: "cedaroak" }),
]

// A second Ana is invited. Proposal 1 is open, and so is 2, which pays "Amazon EU S.à r.l." and
// recuses just Cy and Di. Proposal 3 has passed, 4 to 3. Ana has a draft that pays "Cedar / Oak".
fn save_earlier_record() {
  with saved_state.Store = earlier_database.open(state.store_options) {
    password = members.hash_password("a-password", earlier_database)
    earlier_database.change(rules.no_caller(), (db, tx) => {
      var roll = Map<Text, Voter>()
      for (name, employer) in council {
        id = add_earlier_account(edit tx, earlier_database, name, password)
        db.people.put(id, Person { name, is_seated: true })
        db.declarations.put(id, [Declaration { employer, at: tx.now }])
        roll[id] = Voter { name, employer }
      }

      namesake = password_reset.invite(
        edit tx,
        "namesake@example.com",
        members.allowed_by_app(),
        earlier_database,
      )
      db.people.put(namesake.id, Person { name: "Ana", is_seated: true })
      db.links.put(1, Link { first: "Cedar / Oak", second: "\u{41e}ak" })

      ids = roll.keys()
      db.drafts.put((ids[0], "1"), Private(ids[0], paying(:organization("Cedar / Oak"))))
      opening = Opening {
        terms: paying(:unnamed),
        proposer_id: ids[0],
        at: tx.now,
        roll,
        needs_quorum: true,
      }

      db.proposals.put(1, Proposal { opening })

      var payment = Opening { ..opening, terms: paying(:organization(amazon_sarl.name)) }
      for id in ids[2..4] { payment.recusals[id] = :employer(amazon_sarl.name) }
      db.proposals.put(2, Proposal { opening: payment })

      var ended = Proposal {
        opening,
        ending: Ending { outcome: :passed, by_id: "Olga", at: tx.now, note: "" },
      }

      for i, id in ids {
        ended.ballots[id] = Ballot { choice: if i < 4 { :yes } else { :no } }
      }

      db.proposals.put(3, ended)
    })
  }
}

// Gives the scene the members who have declared.
fn on_earlier_record(scene: fn([TestClient])) {
  after_upgrade(save_earlier_record, settings: ["SMTP=log"], () => {
    scene(council.map(((name, _)) => signed_in(name)))
  })
}

test "earlier proposals keep their groups and results, and later ones use the mended matching" {
  set_time_limit(2m)
  on_earlier_record(voters => {
    for number in [1, opened(voters[0])] {
      all_voted(voters, number, [:yes, :yes, :yes, :yes, :no, :no, :no])
      closed(signed_in("admin"), number)
    }

    for number in [1, 3] {
      expect shown("/proposals/{number}", ".count b, .status-badge")
        == ["4", "3", "4", "3", "Passed"]
    }

    expect shown("/proposals/4", ".count b, .status-badge") == ["4", "3", "2", "3", "Failed"]
  })
}

test "an earlier proposal keeps its recusals, and a later one with the same payee has more" {
  on_earlier_record(voters => {
    later = opened_paying(voters[0], :organization(amazon_sarl.name))
    all_voted(voters, 2, [:yes, :yes])
    expect [2, later].map(number => recusals_on(number).size) == [2, 4]
  })
}

test "a declaration and a link that would now be refused still stand, but a draft has to be edited" {
  on_earlier_record(voters => {
    // Amazon's four come first, under whichever spelling has the lowest account id.
    expect shown("/council", ".group h2, .member")[5..]
      == ["Cedar", "Eve", "Cedar / Oak", "Gus", "No employer", "Fay", "Yet to declare", "Ana"]
    expect shown("/council", ".links li") == ["“Cedar / Oak” and “\u{41e}ak”"]
    expect recusals_on(opened_paying(voters[0], :organization("Oak")))
      == ["The payee is linked with Cedar / Oak, which is Gus's employer."]

    draft = voters[0].open_tab("/drafts/1")
    draft.click("Open the vote")
    expect draft.address() == "/drafts/1" and draft.screen().contains("one name alone")
  })
}

test "two people who already have one name keep it, whatever is done to their accounts" {
  on_earlier_record(_ => {
    admin = signed_in("admin")
    admin.send(Server.people.invite("Ana", "namesake@example.com", :member))
    both = admin.send(Server.people.list()).filter(person => person.name == "Ana")
    expect both.size == 2
    for person in both {
      for is_disabled in [true, false] {
        admin.send(Server.people.set_disabled(person.id, is_disabled))
      }
    }

    expect shown("/council", ".member").count(name => name == "Ana") == 2
    expect admin.send(Server.people.invite("Ana", "third@example.com", :member)) fails e
      and e.kind is :invalid
  })
}
