// The frames that go around the screens.
import avatar { Avatar }
import icons { Icon }
import router
import widgets/dialog
import widgets/menus
import widgets/toasts
import ../../src/account { Me }
import ./sign_in { SignInAgain }

pub view Layout(children: view()) {
  <title>"No Employer Holds Sway"</title>
  if Server.session_ended { <SignInAgain/> }

  // An invisible screen keeps its typing and its scroll position.
  <div class.signed-out={Server.session_ended}>children()</div>
  <dialog.ConfirmDialog/>
  <toasts.ToastList/>

  // The last title wins, and the screen's may be private.
  if Server.session_ended { <title>"Sign in again"</title> }
}

// For signing in and for errors, which have to show even if the server can't be reached.
pub view Plain(children: view()) in Layout {
  <div class="shell">
    <header><Brand/><a href="/">"See the votes"</a></header>
    <main class="flow narrow">children()</main>
  </div>
}

pub view Shell(children: view()) in Layout {
  live me = await Server.account.me()

  task live { await Server.follow_changes() }

  <div class="shell">
    <header>
      <Brand/>
      <nav>
        <NavLink href="/" sections={["", "proposals"]}><Icon name={icons.vote}/>"Votes"</NavLink>
        <NavLink href="/council" sections={["council"]}>
          <Icon name={icons.users}/>"Council"
        </NavLink>
        <NavLink href="/funds" sections={["funds"]}><Icon name={icons.landmark}/>"Funds"</NavLink>
        <NavLink href="/rules" sections={["rules"]}><Icon name={icons.book_open}/>"Rules"</NavLink>
        if @me?.role == :member or @me?.has_drafts == true {
          <NavLink href="/drafts" sections={["drafts", "propose"]}>
            <Icon name={icons.pencil_line}/>"Drafts"
          </NavLink>
        }
        if @me?.role == :admin {
          <NavLink href="/people" sections={["people"]}>
            <Icon name={icons.user_cog}/>"People"
          </NavLink>
        }
      </nav>
      <div class="row">
        if @me is some(me) {
          <AccountMenu me={me}/>
        } else {
          <a class="button" href="/sign-in">"Sign in"</a>
        }
      </div>
    </header>
    <main class="flow">children()</main>
  </div>
}

// The link is marked as current while the path begins with one of `sections`.
view NavLink(sections: [Str], children: view(), ...a) {
  live section = router.segments().first() else ""

  <a aria-current={if sections.has(@section) { "page" }} ...>
    children()
  </a>
}

view Brand() {
  <a class="brand" href="/"><Icon name={icons.scale}/>"No Employer Holds Sway"</a>
}

view AccountMenu(me: Me) {
  <menus.Menu class="ghost" aria-label="Your account">
    view label() {
      <Avatar name={me.name}/>
      <span class="wide-only">{me.name}</span>
    }
    <menus.MenuLink href="/account">"Change your password"</menus.MenuLink>
    <menus.MenuItem on.click={Server.sign_out("/")}>"Sign out"</menus.MenuItem>
  </menus.Menu>
}

// An input and its label. If what's typed is refused, Stet puts the reason after the label, inside
// the div.
pub view Field(label: Str, ...input) {<div><label>{label} <input .../></label></div>}
