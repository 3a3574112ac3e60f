fn chained(pairs: [(Str, Str)]) -> Chains {
  from_links(pairs.map(((first, second)) => Link { first, second }))
}

expect chained([]).are_one("Acme", "ACME, Inc.") and not chained([]).are_one("Acme", "Birch")
expect chained([("Cal", "uc berkeley, inc.")]).are_one("U.C. Berkeley", "The CAL Co.")
expect not chained([("Acme", "Birch"), ("Cedar", "Dune")]).are_one("Birch", "Cedar")
expect chained([("Acme", "Birch"), ("Cedar", "Dune"), ("Birch", "Dune")]).are_one("Acme", "Cedar")

type Firm = acme | birch | cedar | dune | elm | fir

// These include repeats and circles, which better matching could make of links that are saved.
test "two names are one just if a walk along the links leads from one to the other" (
  pairs: List<(Firm, Firm)>,
) {
  chains = from_links(pairs.map(((one, other)) => {
    Link { first: one.name, second: "The {other.name.upper_ascii()} Co." }
  }))

  for start in Firm.all {
    var reached = Set.of([start])
    for _ in Firm.all {
      for (one, other) in pairs {
        if reached.has(one) or reached.has(other) { _ = (reached.add(one), reached.add(other)) }
      }
    }

    for end in Firm.all {
      expect chains.are_one(start.name, end.name) == reached.has(end)
    }
  }
}
