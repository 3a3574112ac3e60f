// The tests that src/rules.stet makes of each row that has changed, under the same subjects. `was`
// is none for a row that's new, and `now` for one that's gone. The mutations don't call these, so
// they can't share a mistake.
import server/members
import ./employers { Declaration }
import ./proposal { Opening, Proposal }
import ./roles { Role }
import ./state { Income, is_same_name, LinkChange, Person, SeatChange, State }
import ./matching

// ## People and seats

pub fn seats_follow_accounts(after: State, accounts: [members.Member]) -> Bool {
  accounts.all(account => {
    after.is_seated(account.id) == (account.role < Role.admin.rank() and not account.disabled)
  })
}

// Only a new name is tested, since an earlier release let two people have the same one.
pub fn takes_free_name(after: State, id: Str, was: Person?, now: Person?) -> Bool {
  name = now?.name else return true
  if was is some(earlier) and is_same_name(earlier.name, name) { return true }
  after.people.all().keys().all(other_id => {
    other_id == id
      or not (after.people.get(other_id) is some(other) and is_same_name(other.name, name))
  })
}

// Their seat is as it was, or else a new entry is about them.
pub fn records_seat(before: State, after: State, id: Str) -> Bool {
  before.is_seated(id) == after.is_seated(id)
    or not after.seat_changes.all_changes(before.seat_changes, (_, _, now) => now?.member_id != id)
}

// An invitation may give or take a seat with no entry. Whoever it's for has never signed in or
// declared, and so is on no roll. `account` is none once it has been withdrawn.
pub fn is_invitation(before: State, account: members.Member?, id: Str) -> Bool {
  account?.invited != false and not before.declarations.has(id)
}

pub fn is_true_seat_entry(
  before: State,
  after: State,
  user_id: Str,
  time: Moment,
  entry: SeatChange,
) -> Bool {
  id = entry.member_id
  entry.is_given == after.is_seated(id)
    and entry.is_given != before.is_seated(id)
    and entry.member_name == after.people.get(id)?.name
    and entry.by_id == user_id
    and entry.by_name == (after.people.get(user_id)?.name else "")
    and entry.at == time
    and entry.open_votes == before.open_votes_of(id)
}

// ## Declarations

pub fn only_appends(was: List<Declaration>?, now: List<Declaration>?) -> Bool {
  earlier = was else return true
  later = now else return false
  earlier.size <= later.size and later[..earlier.size] == earlier
}

// ## Links

// A new entry is about that link.
pub fn records_link(before: State, after: State, id: Int) -> Bool {
  not after.link_changes.all_changes(before.link_changes, (_, _, now) => now?.link_id != id)
}

// No entry fits a link that was edited, so that can't be done.
pub fn is_true_link_entry(
  before: State,
  after: State,
  user_id: Str,
  time: Moment,
  entry: LinkChange,
) -> Bool {
  (was, now) = (before.links.get(entry.link_id), after.links.get(entry.link_id))
  fits = if entry.is_made {
    was is none and now == entry.link
  } else {
    was == entry.link and now is none
  }

  fits
    and entry.by_id == user_id
    and entry.by_name == (after.people.get(user_id)?.name else "")
    and entry.at == time
}

// ## Opening a proposal

// Only new proposals are tested. An earlier one keeps the roll, keys and links that it opened with,
// and may need no quorum.
pub fn all_new_openings(before: State, after: State, passes: fn(Opening) -> Bool) -> Bool {
  after.proposals.all_changes(before.proposals, (_, was, now) => {
    added = now else return true
    was is not none or passes(added.opening)
  })
}

pub fn opens_fairly(before: State, user_id: Str, opening: Opening) -> Bool {
  opening.proposer_id == user_id
    and before.is_seated(user_id)
    and opening.roll == before.current_roll()
}

// A member who is paid has to be on the roll, or they might later close the vote.
pub fn recuses_fairly(before: State, time: Moment, opening: Opening) -> Bool {
  if opening.terms.payee is :member(id) and not opening.roll.has(id) { return false }
  opening.at == time
    and opening.recusals == before.recusals(opening.roll, opening.terms.payee, time)
}

pub fn keys_fit_names(opening: Opening) -> Bool {
  opening.roll.all((_, voter) => {
    employer = voter.employer else return true
    employer.key == matching.key_of(employer.name)
  })
}

pub fn follows_links(before: State, opening: Opening) -> Bool {
  current = before.current_chains()
  opening.roll.all((_, voter) => {
    employer = voter.employer else return true
    opening.chains.head_of(employer.key) == current.head_of(employer.key)
  })
}

// Two voters share a cap just if the spelling or the links make their employers one. So two who are
// shown under the same name never get a cap each.
pub proof fn linked_names_are_one_group(before: State, opening: Opening, one: Text, other: Text) {
  require keys_fit_names(opening) and follows_links(before, opening)

  claim if opening.roll.get(one)?.employer is some(first)
      and opening.roll.get(other)?.employer is some(second) {
    (opening.allegiance(one) == opening.allegiance(other))
      == before.current_chains().are_one(first.name, second.name)
  }
}

pub fn keeps_opening(was: Proposal?, now: Proposal?) -> Bool {
  was is none or now?.opening == was?.opening
}

// ## Ballots and the count

pub fn votes_fairly(before: State, user_id: Str, was: Proposal?, now: Proposal?) -> Bool {
  later = now else return true
  earlier = was else return later.ballots.is_empty()
  may_vote = before.is_seated(user_id)
    and earlier.opening.roll.has(user_id)
    and not earlier.opening.recusals.has(user_id)
  earlier.ballots.all((id, _) => later.ballots.has(id))
    and later.ballots.all(
      (id, cast) => earlier.ballots.get(id) == cast or (id == user_id and may_vote)
    )
}

// A proof starts from any rows at all. `State.invariants` rules out one that was wrong before.
pub fn still_adds_up(was: Proposal?, now: Proposal?) -> Bool {
  later = now else return true
  later.adds_up() or (was is some(earlier) and not earlier.adds_up())
}

pub fn all_add_up(before: State, after: State) -> Bool {
  after.proposals.all_changes(before.proposals, (_, _, now) => now?.adds_up() != false)
}

// ## Ending a vote

pub fn ends_fairly(user_id: Str, is_admin: Bool, was: Proposal?, now: Proposal?) -> Bool {
  ending = now?.ending else return true
  earlier = was else return false
  if ending.outcome is :withdrawn { return earlier.opening.proposer_id == user_id }
  is_admin and now?.ballots == earlier.ballots and ending.outcome == earlier.decision()
}

pub fn is_closed_by_outsider(user_id: Str, now: Proposal?) -> Bool {
  later = now else return true
  later.ending?.outcome is none | some(:withdrawn) or not later.opening.roll.has(user_id)
}

pub fn is_withdrawn_in_time(now: Proposal?) -> Bool {
  later = now else return true
  later.ending?.outcome != :withdrawn
    or later.ballots.all((id, _) => id == later.opening.proposer_id)
}

// ## Funds

pub fn adds_or_strikes(was: Income?, now: Income?) -> Bool {
  earlier = was else return true
  now == Income { ..earlier, is_struck: true }
}
