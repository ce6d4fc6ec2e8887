// The frames that go around the screens.
import avatar { Avatar }
import icons { Icon }
import router
import widgets/dialog
import widgets/menus
import widgets/toasts
import ../../src/account
import ./sign_in { SignInAgain }

// Goes around every screen.
view Layout(children: view()) {
  <title>"While You Are Out"</title>
  if Server.session_ended { <SignInAgain/> }

  // An invisible screen keeps its typing and its scroll position.
  <div class.signed-out={Server.session_ended}>children()</div>
  <dialog.ConfirmDialog/>
  <toasts.ToastList/>

  // The last title wins, and the screen's may be private.
  if Server.session_ended { <title>"Sign in again"</title> }
}

// Goes around the screens that a mailed link or an invitation opens.
pub view Doorstep(children: view()) in Layout { <main class="flow doorstep">children()</main> }

// Goes around a member's screens.
pub view Shell(children: view()) in Layout {
  live name = await Server.account.my_name()

  // Shows what the rest of the household does meanwhile.
  task live { await Server.follow_changes() }

  <div class="shell">
    <header>
      <a class="brand" href="/"><Icon name={icons.signpost}/>"While You Are Out"</a>
      <nav>
        <a href="/" aria-current={current("")}><Icon name={icons.list_todo}/>"Errands"</a>
        <a href="/run" aria-current={current("run")}><Icon name={icons.route}/>"Your run"</a>
        <a href="/done" aria-current={current("done")}><Icon name={icons.check_check}/>"Done"</a>
        <a href="/places" aria-current={current("places")}><Icon name={icons.map_pin}/>"Places"</a>
        <a href="/household" aria-current={current("household")}>
          <Icon name={icons.house}/>"Household"
        </a>
      </nav>
      <menus.Menu aria-label="Your account" class="ghost icon">
        view label() { <Avatar name={@name}/> }
        <menus.MenuLink href="/account">"Change password"</menus.MenuLink>
        <menus.MenuItem on.click={Server.sign_out("/")}>"Sign out"</menus.MenuItem>
      </menus.Menu>
    </header>
    <main class="flow">children()</main>
  </div>
}

fn current(section: Str) -> Literal? {
  if (router.segments().first() else "") == section { "page" } else { none }
}

// An input and its label. If what's typed is refused, Stet puts the reason after the label, inside
// the div.
pub view Field(label: Str, ...input) {<div><label>{label} <input .../></label></div>}
