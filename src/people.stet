// What administrators do to other people's accounts. They can demote or disable each other, but
// nobody can change their own account, so an administrator is always left.
//
// Nothing here sets a password or an address, since whoever can do that can sign in as anyone, and
// read what's private to them. People choose their own passwords, by a link that's mailed to them.
import calls
import server/backend { After, Staff, Tx }
import server/members
import server/password_reset
import ./account
import ./account { UserName }
import ./account_mail
import ./changes
import ./roles
import ./roles { Role }
import ./state { database, is_same_name, SeatChange, State }

// If the role went to whoever joined first, a stranger could take over a new server. If no admin
// can sign in, a new ADMIN_EMAIL adds another, who can then disable the old ones.
pub fn add_first_admin() {
  members.add_admin_from_env_with(
    "ADMIN_EMAIL",
    "ADMIN_PASSWORD",
    database,
    Role.admin.rank(),
    (draft, admin) => {
      if draft.tx.role < Role.admin.rank() { panic("this change is made as the new administrator") }
      name = free_admin_name(draft.state)
      draft.state.people.insert(admin.id, state.Person { name, is_seated: false })
    },
  )
}

fn free_admin_name(db: State) -> UserName {
  var name: UserName = "Administrator", number = 1
  while is_name_taken(db, name) {
    number += 1
    name = "Administrator {number}"
  }

  name
}

// Those who are only invited count, and so do those who are disabled.
fn is_name_taken(db: State, name: Str) -> Bool {
  db.people.all().values().any(person => is_same_name(person.name, name))
}

pub data Person {
  key id: Text,
  name: Text,
  email: Text,
  role: Role,
  is_invited: Bool,
  is_disabled: Bool,
  may_change: Bool,
}

export query list(staff: Staff) -> List<Person> {
  database.members().list().items.map(member => Person {
    id: member.id,
    name: account.name_of(database.state(), member.id),
    email: member.name,
    role: roles.with_rank(member.role),
    is_invited: member.invited,
    is_disabled: member.disabled,
    may_change: member.id != staff.id,
  })
}

// Adds a member, and mails them a link. Until they've used it, inviting them again sends a new one.
// Checking the mail settings needs a port, which a transaction can't use. So this returns `After`,
// and Invitation's `save` is the transaction.
export mutation invite(_: Staff, name: UserName, email: Text, role: Role) -> After<Invitation, ()> {
  account_mail.check_can_send()
  After(Invitation { name, email, role })
}

data Invitation { name: UserName, email: Text, role: Role }

Invitation is backend.Change {
  fn save(self, staff: Staff, edit db: State, edit tx: Tx) {
    member = password_reset.invite(edit tx, @email, members.as_staff(staff), database)
    members.set_role(edit tx, member.id, @role.rank(), members.as_staff(staff), database)
    check_only_invited(db, tx, member.id)
    is_own_name = db.people.get(member.id) is some(earlier) and is_same_name(earlier.name, @name)
    if not is_own_name and is_name_taken(db, @name) {
      // This undoes the invitation too, and its mail.
      fail calls.invalid(
        "Another account has that name. Add something to tell them apart.",
        field: "name",
      )
    }

    db.people.put(member.id, state.Person { name: @name, is_seated: is_due_a_seat(tx, member.id) })
  }
}

// Removes someone who hasn't accepted, which ends their link and frees their address.
export mutation withdraw(staff: Staff, edit db: State, edit tx: Tx, id: Text) {
  members.withdraw_invitation(edit tx, id, members.as_staff(staff), database)
  check_only_invited(db, tx, id)
  db.people.remove(id)
}

// An invitation leaves no entry, so it mustn't reach the seat of anyone who has joined. Stet has
// refused that by now, but a proof can't follow its accounts.
fn check_only_invited(db: State, tx: Tx, id: Str) {
  if tx.members.get(id)?.invited == false or db.declarations.has(id) {
    panic("they have already accepted their invitation")
  }
}

export mutation set_role(staff: Staff, edit db: State, edit tx: Tx, id: Text, role: Role) {
  claim if succeeds { changes.records_seat(old db, db, id) }

  members.set_role(edit tx, id, role.rank(), members.as_staff(staff), database)
  update_seat(edit db, tx, id)
}

// For someone who has left. They're signed out and can't sign in, and their rows stay.
export mutation set_disabled(
  staff: Staff,
  edit db: State,
  edit tx: Tx,
  id: Text,
  is_disabled: Bool,
) {
  claim if succeeds { changes.records_seat(old db, db, id) }

  if is_disabled {
    members.disable(edit tx, id, members.as_staff(staff), database)
  } else {
    members.enable(edit tx, id, members.as_staff(staff), database)
  }

  update_seat(edit db, tx, id)
}

fn is_due_a_seat(tx: Tx, id: Str) -> Bool {
  tx.members.get(id) is some(member)
    and roles.with_rank(member.role) is :member
    and not member.disabled
}

// Brings someone's seat on the council into line with their account, and records any change.
fn update_seat(edit db: State, tx: Tx, id: Str) {
  person = db.people.get(id) else return
  is_seated = is_due_a_seat(tx, id)
  if is_seated == person.is_seated { return }

  entry = SeatChange {
    member_id: id,
    member_name: person.name,
    is_given: is_seated,
    by_id: tx.user_id,
    by_name: account.name_of(db, tx.user_id),
    at: tx.now,
    open_votes: db.open_votes_of(id),
  }

  db.seat_changes.insert(db.seat_changes.size() + 1, entry)
  db.people.put(id, state.Person { ..person, is_seated })
}
