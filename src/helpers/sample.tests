// A project with some history, for the scenes that need one and for screenshots from `stet eval`.
import time
import server/scenarios { TestClient, wait }
import ../../share/terms { Terms }
import ../funds
import ../voting
import ./accounts { joined, signed_in }
import ./actions { all_voted, closed, declare_for, opened, opened_with, seated, voted }

const runners_details = """
  Our CUDA backend is only tested by hand before a release, and two regressions reached users last year.

  This pays Northwind Compute for two hosted GPU runners for twelve months. It was the lowest of three quotes.
  """

// Returns Sofia, who has opened proposal 5 and has yet to vote on proposal 4.
pub fn sample_project() -> TestClient {
  var members = ["Amara Okafor", "Bjorn Lindqvist", "Chen Wei", "Dalia Haddad", "Emeka Nwosu"].map(
    name => seated(name, "Northwind Compute")
  )
  members += ["Farah Rahimi", "Goran Petrov", "Hana Sato"].map(
    name => seated(name, "University of Tartu")
  )
  members += [seated("Ines Carvalho", "Kestrel National Laboratory"), seated("Jonas Weber", none)]
  members.push(seated("Sofia Marchetti", "Helix Bio"))
  (admin, _) = (signed_in("admin"), joined("Tomas Novak"))
  admin.send(Server.funds.record("Open Research Fund grant", 40_000))
  admin.send(Server.funds.record("Individual donations", 3_215.40))

  _ = opened(members[8], "Travel grants for the spring contributor sprint", 8_500)
  all_voted(members, 1, [:yes, :yes, :no, :yes, :yes, :yes, :yes, :no, :yes, :yes, :yes])
  _ = opened(members[0], "A booth at Northwind's developer conference", 15_000)
  all_voted(members, 2, [:yes, :yes, :yes, :yes, :yes, :no, :yes, :no, :no, :no, :no])
  _ = opened(members[9], "A new logo", 1_200)
  wait(72h)
  for number in [1, 2] { closed(admin, number) }
  members[9].send(Server.voting.withdraw(3, "A contributor has offered to draw one."))
  declare_for(members[10], none)

  runners = Terms {
    title: "GPU runners for continuous integration",
    amount: 18_400,
    details: runners_details,
    vote_by: time.Date.parse("2027-03-15"),
  }

  _ = opened_with(members[1], runners)
  all_voted(members, 4, [:yes, :yes, :yes, :yes, :yes, :no, :yes, :no, :no, :no])
  voted(
    members[8],
    4,
    :no,
    "I'd like us to ask the lab for donated time before we pay a member's employer.",
  )
  _ = opened(members[10], "A technical writer for the user guide", 6_000)
  all_voted(members[4..], 5, [:yes, :yes, :abstain, :yes, :no])
  members[10]
}
