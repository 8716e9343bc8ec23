// The frames that go around the screens.
import avatar { Avatar }
import icons { Icon }
import router
import widgets/dialog
import widgets/menus
import widgets/toasts
import widgets/tooltips
import ../../src/account { Me }
import ./sign_in { SignInAgain }

// Goes around every screen.
pub view Layout(children: view()) {
  <title>"Hotel Category League"</title>
  if Server.session_ended { <SignInAgain/> }

  // An invisible screen keeps its typing and its scroll position.
  <div class.signed-out={Server.session_ended}>
    children()
    <dialog.ConfirmDialog/>
    <toasts.ToastList/>
    <tooltips.Tooltips/>
  </div>

  // The last title wins, and the screen's may be private.
  if Server.session_ended { <title>"Sign in again"</title> }
}

// Goes around the screens that need no account.
pub view Lobby(children: view()) in Layout { <main class="flow narrow">children()</main> }

// Goes around the screens that need an account.
pub view Shell(children: view()) in Layout {
  live me = await Server.account.me()

  task live { await Server.follow_changes() }

  <div class="shell">
    <header>
      <a class="brand" href="/"><Icon name={icons.trophy}/>"Category League"</a>
      <nav>
        if @me.hotel_id is some(id) {
          <a href="/hotel/{id}" aria-current={if router.segments().get(1) == id { "page" }}>
            <Icon name={icons.target}/>"My hotel"
          </a>
          <NavLink path="figures"><Icon name={icons.clipboard_pen}/>"Figures"</NavLink>
        }
        if @me.role is :director or @me.hotel_id is not none {
          <NavLink path="table"><Icon name={icons.list_ordered}/>"Table"</NavLink>
          <NavLink path="season"><Icon name={icons.calendar_range}/>"Season"</NavLink>
        }
        if @me.role is :director {
          <NavLink path="review"><Icon name={icons.clipboard_check}/>"Review"</NavLink>
          <NavLink path="measures"><Icon name={icons.ruler}/>"Measures"</NavLink>
          <NavLink path="hotels"><Icon name={icons.hotel}/>"Hotels"</NavLink>
          <NavLink path="people"><Icon name={icons.users}/>"People"</NavLink>
        }
      </nav>
      <div class="row"><AccountMenu me={@me}/></div>
    </header>
    <main class="flow">children()</main>
  </div>
}

view NavLink(path: Str, children: view()) {
  <a href="/{path}" aria-current={if router.segments().first() == path { "page" }}>
    children()
  </a>
}

view AccountMenu(me: Me) {
  <menus.Menu class="ghost" aria-label="Account">
    view label() {
      <Avatar name={me.name}/>
      <span class="wide-only">{me.name}</span>
    }
    <menus.MenuLink href="/account">"Your account"</menus.MenuLink>
    <menus.MenuItem on.click={Server.sign_out("/")}>"Sign out"</menus.MenuItem>
  </menus.Menu>
}

// An input and its label. If what's typed is refused, Stet puts the reason after the label, inside
// the div.
pub view Field(label: Str, ...input) {<div><label>{label} <input .../></label></div>}
