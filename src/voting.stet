// The life of a vote, from its opening on.
import calls { Seen }
import server/backend { Tx, User }
import ./access
import ./drafts { OwnDraft }
import ./proposal { Opening, Proposal }
import ./state { State }

// Turns a draft into a proposal, and returns its number.
// allow(mass-assignment): the terms are only compared.
export mutation open(user: User, edit db: State, edit tx: Tx, seen: Seen<OwnDraft>) -> Int {
  id = seen.value.id
  terms = access.own_draft(db, user, id)
  seen.check_unchanged(OwnDraft { id, terms })
  access.check_may_propose(db, tx.user_id)
  if terms.is_overdue(tx.now) {
    fail calls.invalid("The date to vote by has already passed. Edit the draft to change it.")
  }

  number = db.proposals.size() + 1
  opening = Opening { terms, proposer_id: tx.user_id, at: tx.now, roll: db.current_roll() }
  db.proposals.insert(number, Proposal { opening })
  db.drafts.remove((tx.user_id, id))
  number
}
