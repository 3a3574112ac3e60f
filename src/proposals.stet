// What anyone may see of the proposals that have opened.
import time
import server/backend { Now, User }
import ../share/ballot { Ballot }
import ../share/quorum { Quorum }
import ../share/tally { Bloc }
import ../share/terms { Amount }
import ./access
import ./account
import ./conflicts { Recusal }
import ./employers
import ./proposal { NamedPayee, Outcome, Proposal }
import ./roles { Role }
import ./state { State }

pub type Status = open | passed | failed | no_quorum | withdrawn
pub data Ended { by: Text, at: Moment, note: Text }

// `is_shut_out` means that the vote is open, but they've lost their seat on the council.
pub data RollCallRow { name: Text, ballot: Ballot?, is_shut_out: Bool, recusal: Recusal? }

// The voters who shared an employer when the proposal opened, or one voter who had none.
// `employer_names` has several if they were linked.
pub data Delegation { employer_names: List<Text>, bloc: Bloc, rows: List<RollCallRow> }

// `eligible` is how many on its roll aren't recused, and `ballots` includes abstentions. `quorum`
// is none if it opened before one was required.
pub data Summary {
  key number: Int,
  title: Text,
  amount: Amount,
  proposer: Text,
  opened_at: Moment,
  vote_by: time.Date?,
  is_overdue: Bool,
  status: Status,
  ended: Ended?,
  blocs: List<Bloc>,
  eligible: Int,
  ballots: Int,
  quorum: Quorum?,
}

// `delegations` has the largest first.
pub data Detail {
  summary: Summary,
  payee: NamedPayee?,
  details: Text,
  delegations: List<Delegation>,
}

// The page works out both counts from `blocs`, and share/figures.stet has the claims about that.
spec fn is_summary_of(summary: Summary, number: Int, saved: Proposal) -> Bool {
  summary.number == number
    and summary.title == saved.opening.terms.title
    and summary.amount == saved.opening.terms.amount
    and summary.blocs == saved.blocs()
    and summary.eligible
      == saved.opening.roll.keys().count(id => not saved.opening.recusals.has(id))
    and summary.ballots == saved.ballots.size
    and summary.quorum == saved.quorum()
    and (summary.ended is none) == (saved.ending is none)
    and match summary.status {
      :open => saved.ending is none
      :passed => saved.ending?.outcome == :passed
      :failed => saved.ending?.outcome == :failed
      :no_quorum => saved.ending?.outcome == :no_quorum
      :withdrawn => saved.ending?.outcome == :withdrawn
    }
}

// A visitor is never told that a vote passed beside a capped count that lost or a quorum that's
// lacking, or the reverse.
spec fn agrees_with_its_count(summary: Summary) -> Bool {
  match summary.status {
    :open | :withdrawn => true
    :no_quorum => quorum.is_lacking(summary.quorum)
    :passed => not quorum.is_lacking(summary.quorum) and tally.count(summary.blocs).passes()
    :failed => not quorum.is_lacking(summary.quorum) and not tally.count(summary.blocs).passes()
  }
}

// Gives the newest first.
export query list(db: State, now: Now) -> List<Summary> by anyone {
  spec newest_first = db.proposals.entries().reversed()
  claim succeeds and result.size == newest_first.size and every i, summary in result {
    is_summary_of(summary, newest_first[i].0, newest_first[i].1)
      and if newest_first[i].1.adds_up() { agrees_with_its_count(summary) }
  }

  db.proposals.all()
    .keys()
    .reversed()
    .map(number => summarize(db, now, number, access.any_proposal(db, number)))
}

// Someone on the roll has yet to vote, and the server would take their ballot.
spec fn awaits_a_ballot(db: State, saved: Proposal) -> Bool {
  any id, _ in saved.opening.roll {
    not saved.ballots.has(id) and access.refusal(db, id, Role.member.rank(), saved, :vote) is none
  }
}

// Gives the numbers of the proposals that need the caller's ballot, or are ready for them to close.
export query waiting_for_me(user: User?, db: State, now: Now) -> List<Int> by anyone {
  // A vote never waits for a ballot that can't come, and until its date, it waits for any that can.
  // It's never ready for someone on its roll.
  claim if user is some(closer) and closer.role >= Role.admin.rank() {
    succeeds and every number: Int {
      result.has(number)
        == (db.proposals.row(number) is some(saved)
          and saved.ending is none
          and not saved.opening.roll.has(closer.id)
          and (saved.opening.terms.is_overdue(now) or not awaits_a_ballot(db, saved)))
    }
  }

  caller = user else return []
  db.proposals.all().keys().filter(number => {
    db.proposals.read(number, saved => waits_for(db, caller, now, saved))
      else panic("it was just listed")
  })
}

fn waits_for(db: State, caller: User, now: Moment, saved: Proposal) -> Bool {
  part = part_of(db, caller, saved)
  needs_ballot = part.vote_refusal is none and part.ballot is none
  needs_ballot or (part.may_close and is_ready_to_close(db, now, saved))
}

fn is_ready_to_close(db: State, now: Moment, saved: Proposal) -> Bool {
  claim if saved.ending is none {
    result == (saved.opening.terms.is_overdue(now) or not awaits_a_ballot(db, saved))
  }

  saved.opening.terms.is_overdue(now) or saved.opening.roll.all((id, _) => {
    saved.ballots.has(id) or saved.opening.recusals.has(id) or not db.is_seated(id)
  })
}

export query one(db: State, now: Now, number: Int) -> Detail by anyone {
  claim succeeds == (db.proposals.row(number) is not none)
  claim if succeeds and db.proposals.row(number) is some(stored) {
    is_summary_of(result.summary, number, stored)
      and result.payee == stored.opening.payee()
      and result.details == stored.opening.terms.details
      and if stored.adds_up() { agrees_with_its_count(result.summary) }
  }

  // The roll call has each group once, and so adds up to the counts above it.
  claim if succeeds and db.proposals.row(number) is some(stored) {
    is_permutation(
      result.delegations,
      stored.opening.groups().values().map(ids => delegation(db, stored, ids)),
    )
  }

  claim if succeeds {
    is_permutation(result.delegations.map(group => group.bloc), result.summary.blocs)
  }

  saved = access.any_proposal(db, number)
  delegations = saved.opening.groups().values().map(ids => delegation(db, saved, ids))
  prove delegations.map(group => group.bloc) == saved.blocs()
  Detail {
    summary: summarize(db, now, number, saved),
    payee: saved.opening.payee(),
    details: saved.opening.terms.details,
    delegations: delegations.sorted_by(
      group => (-group.rows.size, group.employer_names.is_empty())
    ),
  }
}

// The caller's own part in a proposal.
pub data Part {
  ballot: Ballot?,
  vote_refusal: Text?,
  may_close: Bool,
  close_obstacle: Text?,
  may_withdraw: Bool,
  withdraw_obstacle: Text?,
}

// Returns none for a visitor.
export query my_part(user: User?, db: State, number: Int) -> Part? by anyone {
  part_of(db, try user, access.any_proposal(db, number))
}

fn part_of(db: State, caller: User, saved: Proposal) -> Part {
  Part {
    ballot: saved.ballots.get(caller.id),
    vote_refusal: access.refusal(db, caller.id, caller.role, saved, :vote),
    may_close: access.refusal(db, caller.id, caller.role, saved, :close) is none,
    close_obstacle: access.obstacle(caller.id, caller.role, saved, :close),
    may_withdraw: access.refusal(db, caller.id, caller.role, saved, :withdraw) is none,
    withdraw_obstacle: access.obstacle(caller.id, caller.role, saved, :withdraw),
  }
}

fn summarize(db: State, now: Moment, number: Int, saved: Proposal) -> Summary {
  claim is_summary_of(result, number, saved)
  claim if saved.adds_up() { agrees_with_its_count(result) }

  opening = saved.opening
  Summary {
    number,
    title: opening.terms.title,
    amount: opening.terms.amount,
    proposer: account.name_of(db, opening.proposer_id),
    opened_at: opening.at,
    vote_by: opening.terms.vote_by,
    is_overdue: saved.ending is none and opening.terms.is_overdue(now),
    status: status_of(saved.ending?.outcome),
    ended: saved.ending.map(ending => Ended {
      by: account.name_of(db, ending.by_id),
      at: ending.at,
      note: ending.note,
    }),
    blocs: saved.blocs(),
    eligible: opening.roll.keys().count(id => not opening.recusals.has(id)),
    ballots: saved.ballots.size,
    quorum: saved.quorum(),
  }
}

table status_of(outcome: Outcome?) -> Status {
  none             => :open
  some(:passed)    => :passed
  some(:failed)    => :failed
  some(:no_quorum) => :no_quorum
  some(:withdrawn) => :withdrawn
}

fn delegation(db: State, saved: Proposal, ids: [Text]) -> Delegation {
  claim result.employer_names
    == employers.distinct(ids.filter_map(id => saved.opening.roll.get(id)?.employer))
      .map(employer => employer.name)
  claim result.rows.size == ids.size and every i, row in result.rows {
    row.name == saved.opening.roll.get(ids[i])?.name and row.ballot == saved.ballots.get(ids[i])
  }

  claim every i, row in result.rows {
    row.is_shut_out == (saved.ending is none and not db.is_seated(ids[i]))
  }

  claim every i, row in result.rows { row.recusal == saved.opening.recusals.get(ids[i]) }

  // Each voter's weight comes from `bloc`, which counts just the ballots that are shown beside it.
  claim result.bloc.yes == result.rows.count(row => row.ballot?.choice == :yes)
  claim result.bloc.no == result.rows.count(row => row.ballot?.choice == :no)

  roll = saved.opening.roll
  declared = ids.filter_map(id => roll.get(id)?.employer)
  Delegation {
    employer_names: employers.distinct(declared).map(employer => employer.name),
    bloc: saved.bloc_of(ids),
    rows: ids.map(id => RollCallRow {
      name: roll.get(id)?.name else panic("the groups are made from the roll"),
      ballot: saved.ballots.get(id),
      is_shut_out: saved.ending is none and not db.is_seated(id),
      recusal: saved.opening.recusals.get(id),
    }),
  }
}
