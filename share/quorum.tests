type Few = Int where 0 <= it <= 5

// Takes how many of each group may vote, and how many have.
fn standing(groups: [(Size, Size)]) -> Text {
  counted = count(groups.map(((eligible, voted)) => Attendance { eligible, voted }))
  verdict = if counted.is_reached() { "reached" } else { "lacking" }
  "{counted.turnout} of {counted.votes_in_play}, needs {counted.turnout_needed()}, {verdict}"
}

expect standing([]) == "0 of 0, needs 1, lacking"
expect standing([(1, 1), (1, 1), (1, 0)]) == "2 of 3, needs 2, reached"

// Half isn't enough.
expect standing([(1, 1), (1, 1), (2, 0)]) == "2 of 4, needs 3, lacking"

// A large employer can't make a quorum by turning out, or break one by staying away.
expect standing([(9, 9), (2, 1), (1, 0), (1, 0)]) == "3 of 6, needs 4, lacking"
expect standing([(9, 0), (2, 2), (1, 1), (1, 1)]) == "4 of 6, needs 4, reached"

// Nor is one group enough, even when it's most of the votes in play, or all of them.
expect standing([(3, 3), (1, 0)]) == "2 of 3, needs 2, lacking"
expect standing([(3, 3), (0, 0)]) == "2 of 2, needs 2, lacking"

test "a quorum is possible just if everyone's ballots would reach it" (sizes: List<Few>) {
  nobody = count(sizes.map(eligible => Attendance { eligible, voted: 0 }))
  everybody = count(sizes.map(eligible => Attendance { eligible, voted: eligible }))
  expect nobody.is_possible() == everybody.is_reached() and not nobody.is_reached()
}
