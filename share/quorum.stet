// Whether enough members have cast a ballot. This is capped like the count, so that a large
// employer's numbers neither make nor break a quorum.
import ./tally { cap }

pub const fewest_groups = 2

// One employer's people, or one member who has none: how many may vote, and how many have.
pub data Attendance { eligible: Size, voted: Size }

// `groups_in_play` have someone who may vote, and `groups_heard` someone who has.
pub data Quorum { votes_in_play: Int, turnout: Int, groups_in_play: Int, groups_heard: Int }

pub fn count(groups: [Attendance]) -> Quorum {
  claim result.votes_in_play == groups.sum(group => min(group.eligible, 2))
  claim result.turnout == groups.sum(group => min(group.voted, 2))
  claim result.groups_in_play == groups.count(group => group.eligible > 0)
  claim result.groups_heard == groups.count(group => group.voted > 0)

  Quorum {
    votes_in_play: groups.sum(group => min(group.eligible, cap)),
    turnout: groups.sum(group => min(group.voted, cap)),
    groups_in_play: groups.count(group => group.eligible > 0),
    groups_heard: groups.count(group => group.voted > 0),
  }
}

// The least turnout that's more than half of the votes in play.
pub fn Quorum.turnout_needed(self) -> Int {
  claim if @votes_in_play >= 0 { 2 * result > @votes_in_play >= 2 * (result - 1) }

  @votes_in_play / 2 + 1
}

pub fn Quorum.is_reached(self) -> Bool {
  claim if @votes_in_play >= 0 {
    result == (2 * @turnout > @votes_in_play and @groups_heard >= 2)
  }

  @turnout >= @turnout_needed() and @groups_heard >= fewest_groups
}

// Whether it would be reached if everyone voted who may.
pub fn Quorum.is_possible(self) -> Bool { @groups_in_play >= fewest_groups }

// Takes none for a vote that needs no quorum.
pub fn is_lacking(needed: Quorum?) -> Bool { needed?.is_reached() == false }
