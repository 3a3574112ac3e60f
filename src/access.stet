// Who may do what. Queries and mutations ask these functions, and don't test the user themselves.
import calls
import server/backend { User }
import server/private_rows
import ../share/terms { Terms }
import ./proposal { Proposal }
import ./state { State }

pub fn check_seated(db: State, user_id: Str) {
  if not db.is_seated(user_id) { fail calls.forbidden("Only steering members can do that.") }
}

pub fn own_draft(db: State, user: User, id: Str) -> Terms {
  claim if succeeds { db.drafts.row((user.id, id))?.owner == user.id }

  if db.drafts.get((user.id, id)) is some(row)
      and row.read(private_rows.read_as(user.id)) is some(terms) {
    return terms
  }

  fail calls.not_found("You have no such draft. It may have been opened or deleted.")
}

pub fn check_may_propose(db: State, user_id: Str) {
  check_seated(db, user_id)
  if db.declaration_of(user_id) is none {
    fail calls.invalid("Declare your employer on the Council page before you open a vote.")
  }
}

// Anyone may read a proposal that has opened.
pub fn any_proposal(db: State, number: Int) -> Proposal {
  db.proposals.get(number) else fail calls.not_found("There's no proposal with that number.")
}

// Returns why they may not vote, or none if they may. The page is given this answer too, so it
// offers only what the server would allow.
pub fn vote_refusal(db: State, user_id: Str, saved: Proposal) -> Str? {
  voting_rules(db.is_seated(user_id), is_on_roll: saved.opening.roll.has(user_id))
}

table voting_rules(is_seated: Bool, is_on_roll: Bool) -> Str? {
  false | _     => "Only steering members can vote."
  true  | false => "You can't vote on this proposal, since you weren't a member with a declaration when it opened."
  true  | true  => none
}
