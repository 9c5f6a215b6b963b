// What the screens share.
import avatar { Avatar }
import icons { Icon }
import widgets/dialog
import widgets/menus
import widgets/toasts
import ../../src/account
import ./sign_in { SignInAgain }

// Goes around every screen.
pub view Layout(children: view()) {
  <title>"Freezer Meal Swap"</title>
  if Server.session_ended { <SignInAgain/> }

  // An invisible screen keeps its typing and its scroll position.
  <div class.signed-out={Server.session_ended}>children()</div>

  // The last title wins, and the screen's may be private.
  if Server.session_ended { <title>"Sign in again"</title> }
}

// Goes around the screens that need an account.
pub view Shell(children: view()) in Layout {
  live name = await Server.account.my_name()
  live is_staff = await Server.account.is_staff()

  // Shows what the other cooks and the host do, as they do it.
  task live { await Server.follow_changes() }

  <div class="shell">
    <header>
      <a class="brand" href="/"><Icon name={icons.snowflake}/>"Freezer Meal Swap"</a>
      <div class="row end"><AccountMenu name={@name} is_staff={@is_staff}/></div>
    </header>
    children()
  </div>
  <dialog.ConfirmDialog/>
  <toasts.ToastList/>
}

pub view NarrowShell(children: view()) in Shell { <main class="flow narrow">children()</main> }
pub view VisitorShell(children: view()) in Layout { <main class="flow narrow">children()</main> }

view AccountMenu(name: Str, is_staff: Bool) {
  <menus.Menu aria-label="Account menu" class="ghost">
    view label() {
      <Avatar name={name}/>
      <span class="wide-only own-name">{name}</span>
    }
    <menus.MenuLink href="/">"Your swaps"</menus.MenuLink>
    <menus.MenuLink href="/account">"Your account"</menus.MenuLink>
    if is_staff { <menus.MenuLink href="/people">"People"</menus.MenuLink> }
    <menus.MenuItem on.click={Server.sign_out("/")}>"Sign out"</menus.MenuItem>
  </menus.Menu>
}

// An input and its label. If what's typed is refused, Stet puts the reason after the label, inside
// the div.
pub view Field(label: Str, ...input) {<div><label>{label} <input .../></label></div>}
