// A proposal as it's saved. Nothing here can reach the members' current declarations or links.
import unicode
import ../share/ballot { Ballot, Remark }
import ../share/quorum { Attendance, Quorum }
import ../share/tally { Bloc }
import ../share/terms { Terms }
import ./chains { Chains }
import ./conflicts { Recusal }
import ./employers { Employer }

pub data Voter { name: Text, employer: Employer? }

// All that's fixed when a proposal opens. `roll` has its members by account id, and they may vote
// on it unless they're in `recusals`.
pub data Opening {
  terms: Terms,
  proposer_id: Text,
  at: Moment,
  roll: Map<Text, Voter>,
  recusals: Map<Text, Recusal> = Map(),
  needs_quorum: Bool = false,  // It's only false if this opened before quorums were required.
  chains: Chains = Chains {},  // How the employers on the roll were linked.
}

pub data Outcome = passed | failed | withdrawn | no_quorum
pub data Ending { outcome: Outcome, by_id: Text, at: Moment, note: Remark }

// `ballots` is by account id, and `ending` is none while the vote is open.
pub data Proposal { opening: Opening, ballots: Map<Text, Ballot> = Map(), ending: Ending? = none }

pub fn Opening.is_eligible(self, id: Str) -> Bool { @roll.has(id) and not @recusals.has(id) }

// A payee as the page gets it.
pub data NamedPayee { name: Text, is_member: Bool }

// A member's name comes from the roll, so it's as fixed as the rest.
pub fn Opening.payee(self) -> NamedPayee? {
  match @terms.payee {
    :unnamed => none
    :organization(name) => NamedPayee { name: unicode.trim(name), is_member: false }
    :member(id) => NamedPayee { name: (try @roll.get(id)).name, is_member: true }
  }
}

// Who a voter is grouped under. Someone who has no employer stands alone.
pub data Allegiance = employer(key: Text) | own(id: Text)

pub fn Opening.allegiance(self, id: Str) -> Allegiance {
  employer = @roll.get(id)?.employer else return :own(id)
  :employer(@chains.head_of(employer.key))
}

pub proof fn only_colleagues_are_grouped(opening: Opening, one: Text, other: Text) {
  spec are_colleagues = opening.roll.get(one)?.employer is some(first)
    and opening.roll.get(other)?.employer is some(second)
    and opening.chains.head_of(first.key) == opening.chains.head_of(second.key)
  claim (opening.allegiance(one) == opening.allegiance(other)) == (one == other or are_colleagues)
}

// Returns the ids of the voters in each group. Everyone on the roll is in exactly one.
pub fn Opening.groups(self) -> Map<Allegiance, List<Text>> {
  claim every id, _ in @roll { result.has(@allegiance(id)) }
  claim every name, ids in result { ids == @roll.keys().filter(id => @allegiance(id) == name) }

  @roll.keys().group_by(id => @allegiance(id))
}

// Returns none if it needs no quorum.
pub fn Proposal.quorum(self) -> Quorum? {
  spec groups = @opening.groups().values()
  claim (result is none) == not @opening.needs_quorum
  claim if result is some(counted) {
    counted.votes_in_play
        == groups.sum(ids => min(ids.count(id => not @opening.recusals.has(id)), 2))
      and counted.turnout == groups.sum(ids => min(ids.count(id => @ballots.has(id)), 2))
      and counted.groups_heard == groups.count(ids => ids.any(id => @ballots.has(id)))
  }

  if not @opening.needs_quorum { return none }
  quorum.count(@opening.groups().values().map(ids => @attendance_of(ids)))
}

fn Proposal.attendance_of(self, ids: [Text]) -> Attendance {
  Attendance {
    eligible: ids.count(id => not @opening.recusals.has(id)),
    voted: ids.count(id => @ballots.has(id)),
  }
}

pub fn Proposal.lacks_quorum(self) -> Bool {
  claim result
    == (@quorum() is some(counted)
      and (2 * counted.turnout <= counted.votes_in_play or counted.groups_heard < 2))

  quorum.is_lacking(@quorum())
}

// Nothing that happens after the opening changes the votes in play.
pub proof fn votes_in_play_are_fixed(earlier: Proposal, later: Proposal) {
  require identical(earlier.opening, later.opening)

  claim earlier.quorum()?.votes_in_play == later.quorum()?.votes_in_play
}

// Neither one employer's people nor one member can spend anything by themselves.
pub proof fn one_group_passes_nothing(saved: Proposal, group: Allegiance) {
  require saved.opening.needs_quorum
  require every id, _ in saved.ballots { saved.opening.allegiance(id) == group }

  claim saved.decision() is :no_quorum

  spec groups = saved.opening.groups()
  prove every name, ids in groups {
    if ids.any(id => saved.ballots.has(id)) { name == group }
  }

  prove groups.values().count(ids => ids.any(id => saved.ballots.has(id)))
    <= groups.keys().count(name => name == group)
  prove groups.keys().count(name => name == group) == groups.keys().count_of(group)
  prove groups.keys().count_of(group) <= 1
}

// Returns how it would end if it were closed now.
pub fn Proposal.decision(self) -> Outcome {
  spec capped = tally.count(@blocs())
  claim if @lacks_quorum() {
    result is :no_quorum
  } else if capped.yes.value() > capped.no.value() {
    result is :passed
  } else {
    result is :failed
  }

  if @lacks_quorum() { return :no_quorum }
  if tally.count(@blocs()).passes() { :passed } else { :failed }
}

// An ended vote's figures are worked out again from its ballots each time that they're shown. They
// only tell the same story as its saved result if this is true.
pub fn Proposal.adds_up(self) -> Bool {
  @ballots.all((id, _) => @opening.is_eligible(id))
    and (@ending?.outcome is none | some(:withdrawn) or @ending?.outcome == @decision())
}

// Returns the yes and no ballots of each group, which are all that the count needs.
pub fn Proposal.blocs(self) -> List<Bloc> {
  spec groups = @opening.groups().values()
  claim result.size == groups.size
  claim every i in 0..groups.size { result[i] == @bloc_of(groups[i]) }

  @opening.groups().values().map(ids => @bloc_of(ids))
}

// No ballot is lost between the groups, or counted in two of them.
pub proof fn each_ballot_counts_once(saved: Proposal) {
  spec voters = saved.opening.roll.keys()
  claim saved.blocs().sum(bloc => bloc.yes)
    == voters.count(id => saved.ballots.get(id)?.choice == :yes)
  claim saved.blocs().sum(bloc => bloc.no)
    == voters.count(id => saved.ballots.get(id)?.choice == :no)

  spec groups = saved.opening.groups()
  sum_by_groups(
    voters,
    id => saved.opening.allegiance(id),
    groups,
    id => if saved.ballots.get(id)?.choice == :yes { 1 } else { 0 },
  )
  sum_by_groups(
    voters,
    id => saved.opening.allegiance(id),
    groups,
    id => if saved.ballots.get(id)?.choice == :no { 1 } else { 0 },
  )
}

pub fn Proposal.bloc_of(self, ids: [Text]) -> Bloc {
  claim result.yes == ids.count(id => @ballots.get(id)?.choice == :yes)
  claim result.no == ids.count(id => @ballots.get(id)?.choice == :no)

  var bloc = Bloc {}
  for id in ids {
    match @ballots.get(id)?.choice {
      some(:yes) => bloc.yes += 1
      some(:no) => bloc.no += 1
      some(:abstain) | none => {}
    }
  }

  bloc
}
