// What anyone may see of the proposals that have opened.
import server/backend { User }
import ../share/ballot { Ballot }
import ../share/terms { Terms }
import ./access
import ./account
import ./proposal { Proposal }
import ./state { State }

pub data Seat { name: Text, ballot: Ballot? }

// The voters who shared an employer when the proposal opened, or one voter who had none.
pub data Delegation { employer: Text?, seats: List<Seat> }

// `delegations` has the largest first.
pub data Detail { terms: Terms, proposer: Text, opened_at: Moment, delegations: List<Delegation> }

export query one(db: State, number: Int) -> Detail by anyone {
  saved = access.any_proposal(db, number)
  delegations = saved.opening.groups().values().map(ids => delegation(saved, ids))
  Detail {
    terms: saved.opening.terms,
    proposer: account.name_of(db, saved.opening.proposer_id),
    opened_at: saved.opening.at,
    delegations: delegations.sorted_by(group => (-group.seats.size, group.employer is none)),
  }
}

// The caller's own part in a proposal.
pub data Part { ballot: Ballot?, vote_refusal: Text? }

// Returns none for a visitor.
export query my_part(user: User?, db: State, number: Int) -> Part? by anyone {
  caller = try user
  saved = access.any_proposal(db, number)
  Part {
    ballot: saved.ballots.get(caller.id),
    vote_refusal: access.vote_refusal(db, caller.id, saved),
  }
}

fn delegation(saved: Proposal, ids: [Text]) -> Delegation {
  var shown = Delegation { employer: saved.opening.roll.get(ids[0])?.employer?.name, seats: [] }
  for id in ids {
    voter = saved.opening.roll.get(id) else panic("the groups are made from the roll")
    shown.seats.push(Seat { name: voter.name, ballot: saved.ballots.get(id) })
  }

  shown
}
