// Who sits on the steering council. Anyone may see this.
import ./state { State }

pub data Member { name: Text }

export query members(db: State) -> List<Member> by anyone {
  seated = db.people.all().values().filter(person => person.is_seated)
  seated.map(person => Member { name: person.name })
}
