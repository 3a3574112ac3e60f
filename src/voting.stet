// The life of a vote, from its opening on.
import calls { Edit, Seen }
import server/backend { Tx, User }
import ../share/ballot { Ballot }
import ./access
import ./drafts { OwnDraft }
import ./proposal { Opening, Proposal }
import ./state { State }

// Turns a draft into a proposal, and returns its number.
// allow(mass-assignment): the terms are only compared.
export mutation open(user: User, edit db: State, edit tx: Tx, seen: Seen<OwnDraft>) -> Int {
  id = seen.value.id
  terms = access.own_draft(db, user, id)
  seen.check_unchanged(OwnDraft { id, terms })
  access.check_may_propose(db, tx.user_id)
  if terms.is_overdue(tx.now) {
    fail calls.invalid("The date to vote by has already passed. Edit the draft to change it.")
  }

  number = db.proposals.size() + 1
  opening = Opening { terms, proposer_id: tx.user_id, at: tx.now, roll: db.current_roll() }
  db.proposals.insert(number, Proposal { opening })
  db.drafts.remove((tx.user_id, id))
  number
}

// The Edit begins from none for a first ballot. It keeps a late request from undoing a newer one.
// allow(mass-assignment): the voter chooses all of a ballot.
export mutation vote(edit db: State, edit tx: Tx, number: Int, change: Edit<Ballot?>) -> Ballot? {
  var saved = access.any_proposal(db, number)
  if access.vote_refusal(db, tx.user_id, saved) is some(reason) { fail calls.forbidden(reason) }
  cast =
    change.over(saved.ballots.get(tx.user_id)) else fail calls.invalid("Choose Yes, No or Abstain.")

  saved.ballots[tx.user_id] = cast
  db.proposals.put(number, saved)
  cast
}
