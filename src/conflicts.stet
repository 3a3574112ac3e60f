// Who has something to gain from a proposal, and so is recused from it.
import ../share/terms { Payee }
import ./chains { Chains }
import ./employers { Declaration }
import ./matching { key_of }

const cooling_off = 8_760h  // 365 days

// `name` is spelled as the member declared it. In the last two cases it isn't the payee's name, but
// was linked with it.
pub data Recusal =
  | payee
  | employer(name: Text)
  | former_employer(name: Text)
  | linked_employer(name: Text)
  | linked_former_employer(name: Text)

spec fn names(declaration: Declaration, organization: Text, linked: Chains) -> Bool {
  declaration.employer is some(employer) and linked.are_one(employer.name, organization)
}

// They are the payee, or it's their declared employer, or was in the 365 days before `now`.
pub spec fn stands_to_gain(
  id: Text,
  declared: [Declaration],
  payee: Payee,
  now: Moment,
  linked: Chains,
) -> Bool {
  match payee {
    :unnamed => false
    :member(paid_id) => paid_id == id
    :organization(name) => any i in 0..declared.size {
      names(declared[i], name, linked)
        and (i == declared.size - 1
          or declared[i].at >= now - 24h * 365
          or declared[i + 1].at >= now - 24h * 365)
    }
  }
}

// `declared` has all of their declarations, oldest first.
pub fn recusal(
  id: Str,
  declared: [Declaration],
  payee: Payee,
  now: Moment,
  linked: Chains,
) -> Recusal? {
  claim (result is not none) == stands_to_gain(id, declared, payee, now, linked)

  match payee {
    :unnamed => none
    :member(paid_id) => if paid_id == id { :payee } else { none }
    :organization(name) => tie_to(key_of(name), declared, now - cooling_off, linked)
  }
}

// Keys are made afresh, since the one that's saved with a declaration may be an older release's.
fn tie_to(key: Str, declared: [Declaration], since: Moment, linked: Chains) -> Recusal? {
  head = linked.head_of(key)
  for i in reverse 0..declared.size {
    employer = declared[i].employer else continue
    is_current = i == declared.size - 1

    // It lasted until the next one, whose time may be earlier if the clock was set back.
    is_recent = is_current or max(declared[i].at, declared[i + 1].at) >= since
    if not is_recent { continue }

    (name, declared_key) = (employer.name, key_of(employer.name))
    if declared_key == key {
      return if is_current { :employer(name) } else { :former_employer(name) }
    }

    if linked.head_of(declared_key) == head {
      return if is_current { :linked_employer(name) } else { :linked_former_employer(name) }
    }
  }

  none
}

// Whichever moment of those 365 days an auditor picks, whoever then worked for the payee is
// recused.
pub proof fn no_moment_is_missed(
  id: Text,
  declared: [Declaration],
  name: terms.OrganizationName,
  now: Moment,
  moment: Moment,
  i: Int,
  linked: Chains,
) {
  require now - 24h * 365 <= moment <= now
  require 0 <= i < declared.size and names(declared[i], name, linked)
  require i == declared.size - 1 or moment <= declared[i + 1].at

  claim recusal(id, declared, :organization(name), now, linked) is not none
}

// Whatever an administrator links, they can't give a ballot to someone who would be recused with no
// links at all.
pub proof fn no_link_lifts_a_recusal(
  id: Text,
  declared: [Declaration],
  payee: Payee,
  now: Moment,
  linked: Chains,
) {
  require recusal(id, declared, payee, now, Chains {}) is not none

  claim recusal(id, declared, payee, now, linked) is not none
}
