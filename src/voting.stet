// The life of a vote, from its opening to its end.
import calls { Edit, Seen }
import server/backend { Tx, User }
import ../share/ballot { Ballot, Remark }
import ../share/tally { Bloc }
import ./access
import ./drafts { OwnDraft }
import ./proposal { Ending, Opening, Proposal }
import ./state { State }
import ./vote_mail

// Turns a draft into a proposal, and returns its number.
// allow(mass-assignment): the terms are only compared.
export mutation open(user: User, edit db: State, edit tx: Tx, seen: Seen<OwnDraft>) -> Int {
  id = seen.value.id
  terms = access.own_draft(db, user, id)
  seen.check_unchanged(OwnDraft { id, terms })
  access.check_may_propose(db, tx)
  if terms.is_overdue(tx.now) {
    fail calls.invalid("The date to vote by has already passed. Edit the draft to change it.")
  }

  number = db.proposals.size() + 1
  opening = Opening { terms, proposer_id: tx.user_id, at: tx.now, roll: db.current_roll() }
  db.proposals.insert(number, Proposal { opening })
  db.drafts.remove((tx.user_id, id))
  vote_mail.announce(edit tx, number, opening.roll.keys().filter(voter_id => voter_id != user.id))
  number
}

// The Edit begins from none for a first ballot. It keeps a late request from undoing a newer one.
// allow(mass-assignment): the voter chooses all of a ballot.
export mutation vote(edit db: State, edit tx: Tx, number: Int, change: Edit<Ballot?>) -> Ballot? {
  var saved = access.proposal_for(db, tx, number, :vote)
  cast =
    change.over(saved.ballots.get(tx.user_id)) else fail calls.invalid("Choose Yes, No or Abstain.")

  saved.ballots[tx.user_id] = cast
  db.proposals.put(number, saved)
  cast
}

// `seen` is the count that the administrator was looking at. It's only compared, and has no say in
// the result.
export mutation close(
  edit db: State,
  edit tx: Tx,
  number: Int,
  seen: Seen<List<Bloc>>,
  note: Remark,
) {
  var saved = access.proposal_for(db, tx, number, :close)
  seen.check_unchanged(saved.blocs())
  saved.ending = Ending { outcome: saved.decision(), by_id: tx.user_id, at: tx.now, note }
  db.proposals.put(number, saved)
}

export mutation withdraw(edit db: State, edit tx: Tx, number: Int, note: Remark) {
  var saved = access.proposal_for(db, tx, number, :withdraw)
  saved.ending = Ending { outcome: :withdrawn, by_id: tx.user_id, at: tx.now, note }
  db.proposals.put(number, saved)
}
