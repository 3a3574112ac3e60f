// Who may do what. Queries and mutations ask these functions, and don't test the user themselves.
import calls
import server/backend { Tx, User }
import server/private_rows { Private }
import ../share/terms { Terms }
import ./conflicts { Recusal }
import ./proposal { Proposal }
import ./roles { Role }
import ./state { State }

// The mutations' claims use these two, which share no code with the tests below.
pub spec fn acts_as_member(db: State, tx: Tx) -> Bool {
  db.people.row(tx.user_id)?.is_seated == true and tx.role < Role.admin.rank()
}

pub spec fn has_draft(db: State, author_id: Text, id: Text, terms: Terms) -> Bool {
  db.drafts.row((author_id, id)) == Private(author_id, terms)
}

// An administrator has no seat. Their role is tested too, so that this doesn't rest on that.
fn is_member(db: State, user_id: Str, rank: Int) -> Bool {
  db.is_seated(user_id) and roles.with_rank(rank) is :member
}

pub fn check_member(db: State, user_id: Str, rank: Int) {
  if not is_member(db, user_id, rank) { fail calls.forbidden("Only steering members can do that.") }
}

pub fn own_draft(db: State, user: User, id: Str) -> Terms {
  claim if succeeds { db.drafts.row((user.id, id))?.owner == user.id }

  if db.drafts.get((user.id, id)) is some(row)
      and row.read(private_rows.read_as(user.id)) is some(terms) {
    return terms
  }

  fail calls.not_found("You have no such draft. It may have been opened or deleted.")
}

pub fn check_may_propose(db: State, tx: Tx) {
  check_member(db, tx.user_id, tx.role)
  if db.declaration_of(tx.user_id) is none {
    fail calls.invalid("Declare your employer on the Council page before you open a vote.")
  }
}

// Anyone may read a proposal that has opened.
pub fn any_proposal(db: State, number: Int) -> Proposal {
  db.proposals.get(number) else fail calls.not_found("There's no proposal with that number.")
}

pub type Action = vote | close | withdraw

// Returns the proposal if they may do that to it.
pub fn proposal_for(db: State, tx: Tx, number: Int, action: Action) -> Proposal {
  saved = any_proposal(db, number)
  if refusal(db, tx.user_id, tx.role, saved, action) is some(reason) {
    fail calls.forbidden(reason)
  }

  saved
}

// Returns why they may not do that, or none if they may. The page is given this answer too, so it
// offers only what the server would allow.
pub fn refusal(db: State, user_id: Str, rank: Int, saved: Proposal, action: Action) -> Str? {
  // `State.rules` would hold even if everyone were refused, so this says who never is.
  claim if action is :vote
      and saved.ending is none
      and db.is_seated(user_id)
      and rank < Role.admin.rank()
      and saved.opening.roll.has(user_id)
      and not saved.opening.recusals.has(user_id) {
    result is none
  }

  if saved.ending is not none { return "This vote has already ended." }

  match action {
    :vote if not is_member(db, user_id, rank) => "Only steering members can vote."
    :vote if not saved.opening.roll.has(user_id) =>
      "You can't vote on this proposal, since it opened before you had a seat and a declaration."
    :vote if saved.opening.recusals.get(user_id) is some(reason) => why_recused(reason)
    :close if roles.with_rank(rank) is not :admin => "Only an administrator can close a vote."
    :withdraw if saved.opening.proposer_id != user_id => "Only its proposer can withdraw it."
    else => obstacle(user_id, rank, saved, action)
  }
}

// Returns why an administrator can't close this vote, or its proposer can't withdraw it. The page
// shows that in place of their button.
pub fn obstacle(user_id: Str, rank: Int, saved: Proposal, action: Action) -> Str? {
  match action {
    :close if roles.with_rank(rank) is :admin and saved.opening.roll.has(user_id) =>
      "You're on this proposal's roll, so another administrator has to close it."
    :withdraw if saved.opening.proposer_id == user_id and others_have_voted(saved) =>
      "You can't withdraw it, since someone else has cast a ballot. It's the council's decision."
    else => none
  }
}

table why_recused(reason: Recusal) -> Str {
  :payee                     => "You're recused, since this pays you."
  :employer(_)               => "You're recused, since the payee was your employer when this opened."
  :former_employer(_)        => "You're recused, since the payee was your employer in the 365 days before this opened."
  :linked_employer(_)        => "You're recused, since the payee was linked with your employer when this opened."
  :linked_former_employer(_) => "You're recused, since the payee was linked with an employer that you had in the 365 days before this opened."
}

fn others_have_voted(saved: Proposal) -> Bool {
  saved.ballots.any((id, _) => id != saved.opening.proposer_id)
}
