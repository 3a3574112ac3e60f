// Takes each bloc's yes and no ballots.
fn capped(ballots: [(Size, Size)]) -> Text {
  count = counts(ballots.map(((yes, no)) => Bloc { yes, no })).capped
  "{count.yes.text} to {count.no.text}, {count.lead.name}"
}

expect capped([]) == "0 to 0, tied"
expect capped([(0, 0), (1, 0)]) == "1 to 0, yes"
expect capped([(2, 0), (1, 1)]) == "3 to 1, yes"
expect capped([(2, 1)]) == "1 1/3 to 2/3, yes"
expect capped([(3, 1), (0, 1)]) == "1 1/2 to 1 1/2, tied"
expect capped([(5, 0), (0, 1), (0, 2)]) == "2 to 3, no"
expect capped([(2, 1), (1, 4), (4, 3)]) == "2 92/105 to 3 13/105, no"

// In floating point, nine shares of 2/9 add up to a little more than 2.
expect capped([(9, 0), (0, 2)]) == "2 to 2, tied"

test "a lead that's too small for floating point still decides" {
  count = counts([Bloc { yes: 1, no: 1_000_000_000 }, Bloc { yes: 1_000_000_001, no: 1 }]).capped
  expect count.yes.approximate == count.no.approximate and count.lead is :yes
}

test "a tie is found when the denominators outgrow 128 bits" {
  var ballots = List<(Size, Size)>()
  for others in 2..102 { ballots.extend([(1, others), (others, 1)]) }
  expect capped(ballots) == "200 to 200, tied"
}

test "the cap changes the result only if one count passes and the other doesn't" {
  expect counts([Bloc { yes: 3 }, Bloc { no: 2 }]).cap_changes_result()
  expect counts([Bloc { no: 4 }, Bloc { yes: 2 }, Bloc { yes: 1 }]).cap_changes_result()
  expect not counts([Bloc { no: 3 }, Bloc { yes: 2 }]).cap_changes_result()
  expect not counts([Bloc { yes: 3 }, Bloc { no: 1 }]).cap_changes_result()
}

// The proofs cover what a fraction is worth, and not that it's in its lowest terms.
test "fractions are written in their lowest terms" {
  for below in 2..=60 {
    for above in 1..below {
      var common = above
      while above % common != 0 or below % common != 0 { common -= 1 }
      expect mixed_number(Integer.from_int(above), Integer.from_int(below))
        == "{above / common}/{below / common}"
    }
  }
}
