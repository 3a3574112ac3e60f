// Who a draft may name to get its money.
import calls
import server/backend { User }
import ../share/terms { Payee }
import ./objections
import ./state { State }

// The mutations' claims use this, which shares no code with `refusal` but the test of a name.
pub spec fn may_be_named(db: State, payee: Payee) -> Bool {
  match payee {
    :unnamed => true
    :organization(name) => objections.against(name) is none
    :member(id) =>
      db.people.row(id)?.is_seated == true and db.declarations.row(id)?.last() is not none
  }
}

// A member has to be on the roll of the vote that pays them, which stops them from closing it.
pub fn refusal(db: State, payee: Payee) -> Str? {
  claim (result is none) == may_be_named(db, payee)

  match payee {
    :organization(name) => objections.against(name)?.to_proposer
    :member(id) if not db.is_seated(id) or db.declaration_of(id) is none =>
      "That payee isn't a council member who has declared. Choose another, or none."
    else => none
  }
}

pub fn check(db: State, payee: Payee) {
  if refusal(db, payee) is some(reason) { fail calls.invalid(reason, field: "payee") }
}

pub data Candidate { key id: Text, name: Text, employer: Text? }

// Gives the members who may be named, by name.
export query members(_: User, db: State) -> List<Candidate> {
  db.current_roll()
    .map((id, voter) => Candidate { id, name: voter.name, employer: voter.employer?.name })
    .sorted_by(candidate => candidate.name[..])
}
