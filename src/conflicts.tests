const today = Moment.from_seconds(1_800_000_000)

// Takes each employer, oldest first, with how long ago it was declared. Elm is linked with Acme.
fn from_acme(history: [(Str?, Duration)]) -> Recusal? {
  declared = history.map(((name, ago)) => Declaration {
    employer: name.map(typed => employers.Employer { name: typed, key: "an older key" }),
    at: today - ago,
  })

  linked = chains.from_links([chains.Link { first: "elm", second: "acme" }])
  recusal("cy", declared, :organization(" ACME, Inc. "), today, linked)
}

const day = 24h

expect from_acme([]) is none
expect from_acme([("Birch", day), (none, 0s)]) is none
expect from_acme([("Acme", day * 900)]) == :employer("Acme")
expect from_acme([("The Acme Co.", day * 9), (none, day), ("Acme", 0s)]) == :employer("Acme")

// What counts is when they left, and not when they joined or what they've declared since.
expect from_acme([("Acme", day * 900), (none, day * 365)]) == :former_employer("Acme")
expect from_acme([("Acme", day * 900), (none, day * 365 + 1ms)]) is none
expect from_acme([("Acme", day * 900), (none, day * 366), ("Birch", day)]) is none
expect from_acme([("Acme", day * 900), (none, day * 9), ("Birch", day)]) == :former_employer("Acme")

// Nor does it help to have left at once, or while the clock was wrong.
expect from_acme([("Acme", day), (none, day)]) == :former_employer("Acme")
expect from_acme([("Acme", day), (none, day * 900)]) == :former_employer("Acme")
expect from_acme([("Acme", day * -900), (none, day * -901)]) == :former_employer("Acme")

// A linked name counts for the same 365 days.
expect from_acme([("Elm Ltd", day * 900)]) == :linked_employer("Elm Ltd")
expect from_acme([("Elm", day * 900), ("Birch", day * 365)]) == :linked_former_employer("Elm")
expect from_acme([("Elm", day * 900), ("Birch", day * 365 + 1ms)]) is none
