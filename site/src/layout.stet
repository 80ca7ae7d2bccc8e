// The frames that go around the screens.
import avatar { Avatar }
import icons { Icon }
import router
import widgets/dialog
import widgets/menus
import widgets/toasts
import ../../src/account { Profile }
import ./sign_in { SignInAgain }

// Goes around every screen.
pub view Layout(children: view()) {
  <title>"Tally"</title>
  if Server.session_ended { <SignInAgain/> }

  // An invisible screen keeps its typing and its scroll position.
  <div class.signed-out={Server.session_ended}>children()</div>
  <dialog.ConfirmDialog/>
  <toasts.ToastList/>

  // The last title wins, and the screen's may be private.
  if Server.session_ended { <title>"Sign in again"</title> }
}

// Goes around the screens that a visitor may see.
pub view Lobby(children: view()) in Layout {
  <main class="flow narrow lobby">
    <p class="brand"><Icon name={icons.tally_5}/>"Tally"</p>
    children()
  </main>
}

// Goes around the screens that need an account.
pub view Shell(children: view()) in Layout {
  live profile = await Server.account.profile()

  // Three desks work on the same orders, so each screen follows what the others do.
  task live { await Server.follow_changes() }

  <div class="shell side">
    <header>
      <a class="brand" href="/"><Icon name={icons.tally_5}/>"Tally"</a>
      <Navigation profile={@profile}/>
      <div class="row"><AccountMenu profile={@profile}/></div>
    </header>
    <main class="flow">children()</main>
  </div>
}

view Navigation(profile: Profile) {
  <nav>
    if profile.may.has(:handle_invoices) {
      <NavLink section="payables"><Icon name={icons.banknote}/>"Payables"</NavLink>
    }
    if profile.may.has(:settle_gaps) {
      <NavLink section="gaps"><Icon name={icons.scale}/>"Price gaps"</NavLink>
    }
    if profile.may.has(:receive_goods) {
      <NavLink section="receiving"><Icon name={icons.truck}/>"Receiving"</NavLink>
    }
    if not profile.jobs.is_empty() {
      <NavLink section="orders"><Icon name={icons.clipboard_list}/>"Orders"</NavLink>
    }
    if profile.is_admin {
      <NavLink section="people"><Icon name={icons.users}/>"People"</NavLink>
    }
  </nav>
}

view NavLink(section: Str, children: view()) {
  <a href="/{section}" aria-current={if router.segments().first() == section { "page" }}>
    children()
  </a>
}

view AccountMenu(profile: Profile) {
  <menus.Menu class="ghost account" aria-label="Your account">
    view label() {
      <Avatar name={profile.name}/>
      <span class="wide-only">
        {profile.name}
        <small>{profile.jobs.map(job => Text(job.title)).join(", ")}</small>
      </span>
    }
    <menus.MenuLink href="/account">"Your password"</menus.MenuLink>
    <menus.MenuItem on.click={Server.sign_out("/")}>"Sign out"</menus.MenuItem>
  </menus.Menu>
}
