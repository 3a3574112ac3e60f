// How a scene starts this build on data that an earlier one saved.
import server/members
import server/scenarios { run_command, start }
import ../main
import ./accounts { email_of }

// Adds an account that `signed_in(name)` can use, and returns its id.
pub fn add_earlier_account<D: members.Database>(
  edit tx: D.Tx,
  database: D,
  name: Str,
  password: members.PasswordHash,
) -> Text {
  id = copy members.add_account(edit tx, email_of(name), password, database).id
  members.confirm_address(edit tx, id, email_of(name), members.allowed_by_app(), database)
  id
}

const build_settings: [Str] = [
  "BUILD=earlier", "DATA=data", "ADMIN_EMAIL=admin@example.com", "ADMIN_PASSWORD=a-password",
]

// Runs `save` in place of the earlier build, and then the scene on this one.
pub fn after_upgrade<E: Shown>(save: concurrent fn() fails E, settings: [Str] = [], scene: fn()) {
  scenarios.run(
    () => either_build(save),
    autostart: false,
    settings: build_settings + settings,
    () => {
      expect run_command("").exit_code == 0
      start(["BUILD=this"])
      scene()
    },
  )
}

fn either_build<E: Shown>(save: concurrent fn() fails E) -> u8 {
  if Env.get("BUILD") != "earlier" { return main.main() }
  save() catch e { panic("the earlier record wasn't saved: {e}") }
  0
}
