// What the screens share.
import avatar { Avatar }
import icons { Icon }
import router
import widgets/dialog
import widgets/menus
import widgets/toasts
import ../../src/account
import ./sign_in { SignInAgain }

// Goes around every screen.
pub view Layout(children: view()) {
  <title>"Trailers Heading Home"</title>
  if Server.session_ended { <SignInAgain/> }

  // An invisible screen keeps its typing and its scroll position.
  <div class.signed-out={Server.session_ended}>children()</div>

  // The last title wins, and the screen's may be private.
  if Server.session_ended { <title>"Sign in again"</title> }
}

// Goes around the screens that need an account.
pub view Shell(children: view()) in Layout {
  live me = await Server.account.me()

  // Every count of days changes at midnight, when nothing is saved. This follows that too, since it
  // runs a query that takes `now` every two seconds (stet doc WEB.live).
  task live { await Server.follow_changes() }

  <div class="shell">
    <header>
      <a class="brand" href="/"><Icon name={icons.truck}/>"Trailers Heading Home"</a>
      <nav>
        if @me.desk is some(desk) {
          <a href="/board/{desk}" aria-current={if router.segments().last() == desk { "page" }}>
            <Icon name={icons.warehouse}/>"My depot"
          </a>
        }
        <NavLink section="highway"><Icon name={icons.route}/>"Highway"</NavLink>
        <NavLink section="fleet"><Icon name={icons.container}/>"Fleet"</NavLink>
        <NavLink section="log"><Icon name={icons.scroll_text}/>"Log"</NavLink>
        if @me.is_manager {
          <NavLink section="depots"><Icon name={icons.signpost}/>"Depots"</NavLink>
          <NavLink section="people"><Icon name={icons.users}/>"People"</NavLink>
        }
      </nav>
      <div class="row"><AccountMenu name={@me.name}/></div>
    </header>
    children()
  </div>
  <dialog.ConfirmDialog/>
  <toasts.ToastList/>
}

view NavLink(section: Str, children: view()) {
  <a href="/{section}" aria-current={if router.segments().first() == section { "page" }}>
    children()
  </a>
}

view AccountMenu(name: Str) {
  <menus.Menu class="ghost" aria-label="Your account">
    view label() {
      <Avatar name={name}/> <span class="wide-only">{name}</span>
    }
    <menus.MenuLink href="/account">"Change your password"</menus.MenuLink>
    <menus.MenuItem on.click={Server.sign_out("/")}>"Sign out"</menus.MenuItem>
  </menus.Menu>
}

// Goes around the screens that a visitor can see.
pub view Lobby(children: view()) in Layout { <LobbyFrame>children()</LobbyFrame> }

// The error page draws this itself, since it only gets the layouts of the screen that it replaces.
pub view LobbyFrame(children: view()) {
  <main class="flow narrow lobby">
    <a class="sign" href="/"><Icon name={icons.truck}/>"Trailers Heading Home"</a>
    children()
  </main>
}

// An input and its label. If what's typed is refused, Stet puts the reason after the label, inside
// the div.
pub view Field(label: Str, ...input) {<div><label>{label} <input .../></label></div>}

pub view DialogButtons(accept: Str, on.cancel) {
  <footer>
    <button type="button" on.click={on.cancel()}>"Cancel"</button>
    <button class="primary">{accept}</button>
  </footer>
}
