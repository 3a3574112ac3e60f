// Signing in, and a user's own account.
import server/backend { Password, Session, User }
import ./roles { Role }
import ./state { database, State }

pub type UserName = state.UserName

pub fn name_of(db: State, user_id: Str) -> Text { db.people.get(user_id)?.name else "" }

pub data Me { name: Text, role: Role, has_drafts: Bool }

// Returns none for a visitor.
export query me(user: User?, db: State) -> Me? by anyone {
  caller = try user
  Me {
    name: name_of(db, caller.id),
    role: roles.with_rank(caller.role),
    has_drafts: db.drafts.count_under(caller.id) > 0,
  }
}

export query my_name(user: User, db: State) -> Text { name_of(db, user.id) }

export mutation sign_in(edit session: Session, email: Text, password: Password) by anyone {
  safe to repeat

  backend.sign_in(edit session, email, password, database)
}

export mutation change_password(
  edit session: Session,
  user: User,
  old_password: Password,
  new_password: Password,
) {
  backend.change_password(edit session, user, old_password, new_password, database, (_, _) => {})
}
