// What anyone may see of the proposals that have opened.
import time
import server/backend { User }
import ../share/ballot { Ballot }
import ../share/tally { Bloc }
import ../share/terms { Amount }
import ./access
import ./account
import ./proposal { Proposal }
import ./state { State }

pub data Seat { name: Text, ballot: Ballot? }

// The voters who shared an employer when the proposal opened, or one voter who had none.
pub data Delegation { employer: Text?, bloc: Bloc, seats: List<Seat> }

// `seats` is the size of its roll, and `ballots` includes abstentions.
pub data Summary {
  key number: Int,
  title: Text,
  amount: Amount,
  proposer: Text,
  opened_at: Moment,
  vote_by: time.Date?,
  blocs: List<Bloc>,
  seats: Int,
  ballots: Int,
}

// `delegations` has the largest first.
pub data Detail { summary: Summary, details: Text, delegations: List<Delegation> }

export query one(db: State, number: Int) -> Detail by anyone {
  saved = access.any_proposal(db, number)
  delegations = saved.opening.groups().values().map(ids => delegation(saved, ids))
  Detail {
    summary: summarize(db, number, saved),
    details: saved.opening.terms.details,
    delegations: delegations.sorted_by(group => (-group.seats.size, group.employer is none)),
  }
}

// The caller's own part in a proposal.
pub data Part { ballot: Ballot?, vote_refusal: Text? }

// Returns none for a visitor.
export query my_part(user: User?, db: State, number: Int) -> Part? by anyone {
  caller = try user
  saved = access.any_proposal(db, number)
  Part {
    ballot: saved.ballots.get(caller.id),
    vote_refusal: access.vote_refusal(db, caller.id, saved),
  }
}

fn summarize(db: State, number: Int, saved: Proposal) -> Summary {
  opening = saved.opening
  Summary {
    number,
    title: opening.terms.title,
    amount: opening.terms.amount,
    proposer: account.name_of(db, opening.proposer_id),
    opened_at: opening.at,
    vote_by: opening.terms.vote_by,
    blocs: saved.blocs().sorted_by(bloc => -bloc.voters()),
    seats: opening.roll.size,
    ballots: saved.ballots.size,
  }
}

fn delegation(saved: Proposal, ids: [Text]) -> Delegation {
  roll = saved.opening.roll
  Delegation {
    employer: roll.get(ids[0])?.employer?.name,
    bloc: saved.bloc_of(ids),
    seats: ids.map(id => Seat {
      name: roll.get(id)?.name else panic("the groups are made from the roll"),
      ballot: saved.ballots.get(id),
    }),
  }
}
