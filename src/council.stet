// Who sits on the steering council, and who employs them. Anyone may see this.
import calls { Seen }
import unicode
import server/backend { Tx, User }
import ./access
import ./account
import ./allowances { daily_declarations }
import ./employers { Declaration, Employer, EmployerName }
import ./objections
import ./state { State }

// The members who share an employer. `employer_names` has several if they're linked.
pub data Group { employer_names: List<Text>, members: List<Text> }

// A declaration as the page gets it. `employer` is none for someone who has none.
pub data Declared { employer: Text?, at: Moment }

fn shown(saved: Declaration) -> Declared {
  claim result.employer == saved.employer?.name and result.at == saved.at

  Declared { employer: saved.employer?.name, at: saved.at }
}

// `previous` is none for a member's first declaration.
pub data Change { member: Text, declared: Declared, previous: Declared? }

// `groups` has the largest first.
pub data Council {
  groups: List<Group> = [],
  independent: List<Text> = [],
  undeclared: List<Text> = [],
}

export query members(db: State) -> Council by anyone {
  var council = Council {}, employed = List<(Text, Employer)>()
  for (id, person) in db.people.all().to_list() {
    if not person.is_seated { continue }
    match db.declaration_of(id) {
      none => council.undeclared.push(person.name)
      some(Declaration { employer: none, .. }) => council.independent.push(person.name)
      some(Declaration { employer: some(employer), .. }) => employed.push((person.name, employer))
    }
  }

  linked = db.current_chains()
  groups = employed.group_by(((_, employer)) => linked.head_of(employer.key)).values().map(group_of)
  council.groups = groups.sorted_by(group => -group.members.size)
  council
}

fn group_of(colleagues: [(Text, Employer)]) -> Group {
  declared = colleagues.map(((_, employer)) => employer)
  Group {
    employer_names: employers.distinct(declared).map(employer => employer.name),
    members: colleagues.map(((name, _)) => name),
  }
}

// Gives every declaration that has been made, newest first.
export query history(db: State) -> List<Change> by anyone {
  var changes = List<Change>()
  for (id, declarations) in db.declarations.all().to_list() {
    member = account.name_of(db, id)
    for i, declared in declarations {
      previous = declarations.get(i - 1).map(shown)
      changes.push(Change { member, declared: shown(declared), previous })
    }
  }

  changes.sorted_by(change => change.declared.at).reversed()
}

export query my_declaration(user: User?, db: State) -> Declared? by anyone {
  claim if user is some(caller) {
    succeeds and result == db.declarations.row(caller.id)?.last().map(shown)
  }

  db.declaration_of((try user).id).map(shown)
}

// `name` is none for someone who has no employer. `seen` is the declaration that they're replacing,
// so that a request which arrives late can't undo a newer one.
export mutation declare(edit db: State, edit tx: Tx, seen: Seen<Declared?>, name: EmployerName?) {
  spec previous = (old db).declarations.row(old tx.user_id)?.last()
  claim succeeds
    == (access.acts_as_member(old db, tx)
      and seen.value == previous.map(shown)
      and not (name is some(typed) and objections.against(typed) is not none)
      and (old db).declarations_in_day(tx.user_id, tx.now) < 20)
  claim if succeeds {
    db.declarations.row(tx.user_id)?.last() is some(latest)
      and (latest == previous or latest.at == tx.now)
      and if name is some(typed) {
        latest.employer?.name == unicode.trim(typed)
      } else {
        latest.employer is none
      }
  }

  claim identical(db, State { ..old db, declarations: db.declarations })

  access.check_member(db, tx.user_id, tx.role)
  current = db.declaration_of(tx.user_id)
  seen.check_unchanged(current.map(shown))
  if db.declarations_in_day(tx.user_id, tx.now) >= daily_declarations {
    fail calls.invalid(
      "You can make {daily_declarations} declarations in 24 hours. Try again tomorrow."
    )
  }

  employer = name.map(typed => employers.named(typed)) catch objection {
    fail calls.invalid(objection.to_declarer, field: "name")
  }

  if current is some(declared) and declared.employer == employer { return }
  var declarations = db.declarations.get(tx.user_id) else []
  declarations.push(Declaration { employer, at: tx.now })
  db.declarations.put(tx.user_id, declarations)
}
