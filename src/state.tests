// These tests break each rule in `State.rules` on purpose. The mutations never do, so nothing else
// would notice if a rule were weakened or removed.

fn sample_state() -> State {
  var sample = State {}
  for id in ["ann", "bo"] { sample.people.put(id, Person { name: id, is_seated: true }) }
  sample
}

// Returns whether the rules let `user_id` make this edit. The administrator's id is "admin".
fn is_allowed(user_id: Str, make_edit: fn(edit State)) -> Bool {
  before = sample_state()
  role = if user_id == "admin" { Role.admin } else { Role.member }
  var after = copy before, tx = saved_state.fake_tx(user_id, Moment.epoch(), role.rank())
  make_edit(edit after)
  saved_state.run_rules(before, after, edit tx)
  tx.broken_rule is none
}

test "only an administrator gives out seats" {
  newcomer = Person { name: "Zed", is_seated: true }
  expect is_allowed("admin", db => db.people.put("zed", newcomer))
  expect not is_allowed(each("ann", "zed"), db => db.people.put("zed", newcomer))
  expect not is_allowed("ann", db => db.people.remove("bo"))
}
