type Few = Int where 0 <= it <= 6

fn blocs_of(ballots: [(Few, Few)]) -> List<Bloc> { ballots.map(((yes, no)) => Bloc { yes, no }) }

test "the result matches adding up the ballots one at a time" (ballots: List<(Few, Few)>) {
  one_vote = 27_720  // Every number up to 12 divides this.
  var margin = 0
  for (yes, no) in ballots {
    weight = if yes + no > 2 { 2 * one_vote / (yes + no) } else { one_vote }
    for _ in 0..yes { margin += weight }
    for _ in 0..no { margin -= weight }
  }

  expect count(blocs_of(ballots)).passes() == (margin > 0)
}

// A new ballot shrinks its colleagues' shares, which mustn't make voting worse than staying away.
test "nobody hurts their own side by voting" (own: (Few, Few), others: List<(Few, Few)>) {
  (yes, no) = own
  rest = blocs_of(others)
  if count(rest + [Bloc { yes, no }]).passes() {
    expect count(rest + [Bloc { yes: yes + 1, no }]).passes()
  } else {
    expect not count(rest + [Bloc { yes, no: no + 1 }]).passes()
  }
}
