// Signing in, which loads the page afresh at the same address.
import router
import ../../src/account
import ./layout { Field, Plain }

// A visitor's query is refused, so they get the form in this screen's place. Once they're in, it
// takes them to the `proposal` that they came from, if any.
view SignInScreen(proposal: Int? = none) at "/sign-in" in Plain {
  live name = await Server.account.my_name()

  task leave {
    if proposal is some(number) {
      router.replace("/proposals/{number}")
    } else {
      router.replace("/")
    }
  }

  <p>"You're signed in as {@name}."</p>
}

pub view SignInForm() {
  <div class="card stack sign-in">
    <hgroup>
      <h1>"Sign in"</h1>
      <p>"For steering members and the nonprofit's administrator. Accounts are by invitation."</p>
    </hgroup>
    <form on.submit={await Server.account.sign_in(form)}>
      <Field label="Email" name="email" type="email" required autocomplete="username"/>
      <Field
        label="Password"
        name="password"
        type="password"
        required
        autocomplete="current-password"
      />
      <button class="primary">"Sign in"</button>
      // This loads a new page, so that SignInAgain doesn't stay over it.
      <a href="/forgot-password" rel="external">"Forgot your password?"</a>
    </form>
  </div>
}

// For a session that ends while a screen is open. The same member signs in with no reload.
pub view SignInAgain() {
  // Escape does nothing, since there's no screen to go back to.
  <dialog aria-label="Sign in again" class="sign-in-again" on.cancel={}>
    <SignInForm/>

    // This follows the form so that it doesn't get the focus, where a typed space would press it.
    <div class="row">
      <p>"Your session has ended."</p>
      <button class="end" on.click={Nav.reload()}>"Continue as a visitor"</button>
    </div>
  </dialog>
}
