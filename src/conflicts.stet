// Who has something to gain from a proposal, and so is recused from it.
import ../share/terms { Payee }
import ./employers { Declaration, key_of }

const cooling_off = 8_760h  // 365 days

// `name` is spelled as the member declared it.
pub data Recusal = payee | employer(name: Text) | former_employer(name: Text)

spec fn names(declaration: Declaration, organization: Text) -> Bool {
  declaration.employer is some(employer) and key_of(employer.name) == key_of(organization)
}

// They are the payee, or it's their declared employer, or was in the 365 days before `now`.
pub spec fn stands_to_gain(id: Text, declared: [Declaration], payee: Payee, now: Moment) -> Bool {
  match payee {
    :unnamed => false
    :member(paid_id) => paid_id == id
    :organization(name) => any i in 0..declared.size {
      names(declared[i], name)
        and (i == declared.size - 1
          or declared[i].at >= now - 24h * 365
          or declared[i + 1].at >= now - 24h * 365)
    }
  }
}

// `declared` has all of their declarations, oldest first.
pub fn recusal(id: Str, declared: [Declaration], payee: Payee, now: Moment) -> Recusal? {
  claim (result is not none) == stands_to_gain(id, declared, payee, now)

  match payee {
    :unnamed => none
    :member(paid_id) => if paid_id == id { :payee } else { none }
    :organization(name) => tie_to(key_of(name), declared, now - cooling_off)
  }
}

// Keys are made afresh, since the one that's saved with a declaration may be an older release's.
fn tie_to(key: Str, declared: [Declaration], since: Moment) -> Recusal? {
  for i in reverse 0..declared.size {
    employer = declared[i].employer else continue
    is_current = i == declared.size - 1

    // It lasted until the next one, whose time may be earlier if the clock was set back.
    is_recent = is_current or max(declared[i].at, declared[i + 1].at) >= since
    if is_recent and key_of(employer.name) == key {
      return if is_current { :employer(employer.name) } else { :former_employer(employer.name) }
    }
  }

  none
}

// Whichever moment of those 365 days an auditor picks, whoever then worked for the payee is
// recused.
pub proof fn no_moment_is_missed(
  id: Text,
  declared: [Declaration],
  name: terms.OrganizationName,
  now: Moment,
  moment: Moment,
  i: Int,
) {
  require now - 24h * 365 <= moment <= now
  require 0 <= i < declared.size and names(declared[i], name)
  require i == declared.size - 1 or moment <= declared[i + 1].at

  claim recusal(id, declared, :organization(name), now) is not none
}
