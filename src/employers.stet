// What a member declares. src/objections.stet says which names are refused, and src/matching.stet
// which are one employer.
import unicode
import ../share/terms { OrganizationName }
import ./matching { key_of }
import ./objections { Objection }

pub type EmployerName = OrganizationName

// Employers are compared by `key`. It's saved with the name, so that a later change to how keys are
// made can't regroup the voters on an earlier proposal.
pub data Employer { name: Text, key: Text }

// A declaration may be older than the way that keys are made, here or in Stet's Unicode tables. Its
// saved key would then part its member from a colleague who declares the very same name today.
pub fn Employer.with_fresh_key(self) -> Employer { Employer { name: @name, key: key_of(@name) } }

pub fn named(typed: Str) -> Employer fails Objection {
  claim fails == (objections.against(typed) is not none)
  claim if succeeds {
    result.name == unicode.trim(typed)
      and result.key == key_of(result.name)
      and not result.key.is_empty()
  }

  if objections.against(typed) is some(objection) { fail objection }
  name = unicode.trim(typed)
  Employer { name, key: key_of(name) }
}

// Keeps the first spelling of each name.
pub fn distinct(declared: [Employer]) -> List<Employer> {
  claim result.first() == declared.first()
  claim every kept in result { declared.has(kept) }
  claim every one in declared { result.count(kept => kept.key == one.key) == 1 }

  var found = List<Employer>()
  for employer in declared {
    if not found.any(kept => kept.key == employer.key) { found.push(employer) }
  }

  found
}

// `employer` is none for someone who has declared that they have none.
pub data Declaration { employer: Employer?, at: Moment }
