// Who may do what. Queries and mutations ask these functions, and don't test the user themselves.
import calls
import ./state { State }

pub fn check_seated(db: State, user_id: Str) {
  if not db.is_seated(user_id) { fail calls.forbidden("Only steering members can do that.") }
}
