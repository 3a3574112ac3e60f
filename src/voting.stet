// The life of a vote, from its opening to its end. `State.rules` would hold on a server that saved
// nothing, so each mutation claims just when it's accepted, and what it then saves.
import calls { Edit, Seen }
import server/backend { Tx, User }
import ../share/ballot { Ballot, Remark }
import ../share/tally { Bloc }
import ./access
import ./allowances { daily_openings }
import ./drafts { OwnDraft }
import ./funds { cents_left }
import ./payees
import ./proposal { Ending, Proposal }
import ./roles { Role }
import ./state { State }
import ./vote_mail

// Turns a draft into a proposal, and returns its number.
// allow(mass-assignment): the terms are only compared.
export mutation open(user: User, edit db: State, edit tx: Tx, seen: Seen<OwnDraft>) -> Int {
  claim succeeds
    == (access.has_draft(old db, user.id, seen.value.id, seen.value.terms)
      and access.acts_as_member(old db, old tx)
      and (old db).declarations.row(old tx.user_id)?.last() is not none
      and payees.may_be_named(old db, seen.value.terms.payee)
      and not seen.value.terms.is_overdue(old tx.now)
      and (old db).openings_in_day(old tx.user_id, old tx.now) < 100)
  claim if succeeds {
    db.proposals.row(result) is some(made)
      and made.opening.terms == seen.value.terms
      and made.opening.at == old tx.now
      and (old db).proposals.row(result) is none
      and db.drafts.row((old tx.user_id, seen.value.id)) is none
  }

  claim if succeeds {
    db.proposals.differs_only_at(old db.proposals, result)
      and db.drafts.differs_only_at(old db.drafts, (old tx.user_id, seen.value.id))
  }

  claim identical(db, State { ..old db, proposals: db.proposals, drafts: db.drafts })
  claim cents_left(db) == cents_left(old db)

  id = seen.value.id
  terms = access.own_draft(db, user, id)
  seen.check_unchanged(OwnDraft { id, terms })
  access.check_may_propose(db, tx)
  payees.check(db, terms.payee)
  if terms.is_overdue(tx.now) {
    fail calls.invalid("The date to vote by has already passed. Edit the draft to change it.")
  }

  if db.openings_in_day(tx.user_id, tx.now) >= daily_openings {
    fail calls.invalid("You can open {daily_openings} votes in 24 hours. Try again tomorrow.")
  }

  number = db.proposals.size() + 1
  opening = db.opening_of(terms, tx.user_id, tx.now)
  db.proposals.insert(number, Proposal { opening })
  db.drafts.remove((tx.user_id, id))
  prove db.openings_in_day(tx.user_id, tx.now) <= daily_openings
  asked =
    opening.roll.keys().filter(voter_id => voter_id != user.id and opening.is_eligible(voter_id))
  vote_mail.announce(edit tx, number, asked)
  number
}

// The Edit begins from none for a first ballot. It keeps a late request from undoing a newer one.
// allow(mass-assignment): the voter chooses all of a ballot.
export mutation vote(edit db: State, edit tx: Tx, number: Int, change: Edit<Ballot?>) -> Ballot? {
  spec sent = change.stand_in()
  claim succeeds
    == ((old db).proposals.row(number) is some(was)
      and was.ending is none
      and access.acts_as_member(old db, tx)
      and was.opening.roll.has(tx.user_id)
      and not was.opening.recusals.has(tx.user_id)
      and was.ballots.get(tx.user_id) == sent.was
      and sent.now is not none)
  claim if succeeds {
    db.proposals.row(number)?.ballots.get(tx.user_id) == sent.now and result == sent.now
  }

  claim only_proposal_differs(old db, db, number)
  claim cents_left(db) == cents_left(old db)

  var saved = access.proposal_for(db, tx, number, :vote)
  cast =
    change.over(saved.ballots.get(tx.user_id)) else fail calls.invalid("Choose Yes, No or Abstain.")

  saved.ballots[tx.user_id] = cast
  db.proposals.put(number, saved)
  cast
}

// All that decides how a vote would end.
pub data Basis { blocs: List<Bloc>, lacks_quorum: Bool }

// `seen` is what the administrator was looking at. It's only compared, and has no say in the
// result.
export mutation close(edit db: State, edit tx: Tx, number: Int, seen: Seen<Basis>, note: Remark) {
  claim succeeds
    == ((old db).proposals.row(number) is some(was)
      and was.ending is none
      and tx.role >= Role.admin.rank()
      and not was.opening.roll.has(tx.user_id)
      and was.blocs() == seen.value.blocs
      and was.lacks_quorum() == seen.value.lacks_quorum)
  claim if succeeds and (old db).proposals.row(number) is some(was) {
    db.proposals.row(number)?.ending
      == Ending { outcome: was.decision(), by_id: tx.user_id, at: tx.now, note }
  }

  claim only_proposal_differs(old db, db, number)
  claim if succeeds and db.proposals.row(number) is some(closed) {
    cents_left(old db) - cents_left(db)
      == if closed.ending?.outcome == :passed { closed.opening.terms.amount.units } else { 0 }
  }

  var saved = access.proposal_for(db, tx, number, :close)
  seen.check_unchanged(Basis { blocs: saved.blocs(), lacks_quorum: saved.lacks_quorum() })
  saved.ending = Ending { outcome: saved.decision(), by_id: tx.user_id, at: tx.now, note }
  db.proposals.put(number, saved)
}

export mutation withdraw(edit db: State, edit tx: Tx, number: Int, note: Remark) {
  claim succeeds
    == ((old db).proposals.row(number) is some(was)
      and was.ending is none
      and was.opening.proposer_id == tx.user_id
      and every id, _ in was.ballots { id == tx.user_id })
  claim if succeeds {
    db.proposals.row(number)?.ending
      == Ending { outcome: :withdrawn, by_id: tx.user_id, at: tx.now, note }
  }

  claim only_proposal_differs(old db, db, number)
  claim cents_left(db) == cents_left(old db)

  var saved = access.proposal_for(db, tx, number, :withdraw)
  saved.ending = Ending { outcome: :withdrawn, by_id: tx.user_id, at: tx.now, note }
  db.proposals.put(number, saved)
}

spec fn only_proposal_differs(was: State, now: State, number: Int) -> Bool {
  now.proposals.differs_only_at(was.proposals, number)
    and identical(now, State { ..was, proposals: now.proposals })
}
