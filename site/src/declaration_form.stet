// Where a member says who employs them.
import calls
import widgets/toasts
import ../../src/council { Declared }
import ../../src/employers { EmployerName }
import ./employer_field { EmployerField }

pub view DeclarationForm(current: Declared?, known: [Text]) {
  var typed = ""
  live decision = calls.deciding_on(current)

  fn declare(name: EmployerName?) {
    await Server.council.declare(@decision.seen, name)
    @typed = ""
    toasts.show("Declared. It applies to proposals that open from now on.", kind: :success)
  }

  // A blank field is a mistake, and doesn't mean that they have no employer.
  fn declare_employer(name: EmployerName) { await declare(name) }

  // allow(unchecked-edit): the field starts blank, and the call says which declaration it replaces.
  <form class="card" on.submit={await declare_employer(form)}>
    <h2>"Your employer"</h2>
    if current is some(declared) {
      <p class="declared">
        "You've declared " <strong>{declared.employer else "no employer"}</strong>
      </p>
    } else {
      <p class="alert warning">"You can only vote on proposals that open after you've declared."</p>
    }
    <EmployerField
      label={if current is none { "Who employs you?" } else { "Who employs you now?" }}
      name="name"
      typed={@typed}
      known={known}
      on.enter={@typed = value}
    />
    <footer>
      <button class="primary">"Declare"</button>
      if current is none or current?.employer is not none {
        <button type="button" on.click={await declare(none)}>"I have no employer"</button>
      }
    </footer>
    <small class="muted">
      "Declarations are public. A change never alters a vote that's underway or finished."
    </small>
  </form>
}
