// The frames that go around the screens.
import avatar { Avatar }
import icons { Icon }
import widgets/dialog
import widgets/menus
import widgets/toasts
import widgets/tooltips
import ../../src/account { Profile }
import ../../src/desks
import ./navigation { Navigation }
import ./sign_in { SignInAgain }

// Goes around every screen.
pub view Layout(children: view()) {
  <title>"Tally"</title>
  if Server.session_ended { <SignInAgain/> }

  // An invisible screen keeps its typing and its scroll position.
  <div class.signed-out={Server.session_ended}>children()</div>
  <dialog.ConfirmDialog/>
  <toasts.ToastList/>
  <tooltips.Tooltips/>

  // The last title wins, and the screen's may be private.
  if Server.session_ended { <title>"Sign in again"</title> }
}

// Goes around the screens that a visitor may see.
pub view Lobby(children: view()) in Layout { <LobbyFrame>children()</LobbyFrame> }

pub view LobbyFrame(children: view()) {
  <main class="flow narrow lobby">
    <p class="brand"><Icon name={icons.tally_5}/>"Tally"</p>
    children()
  </main>
}

// Goes around the screens that need an account.
pub view Shell(children: view()) in Layout {
  live profile = await Server.account.profile()
  live waiting = await Server.desks.workload()

  // Three desks work on the same orders, so each screen follows what the others do.
  task live { await Server.follow_changes() }

  <div class="shell side">
    <header>
      <a class="brand" href="/"><Icon name={icons.tally_5}/>"Tally"</a>
      <Navigation profile={@profile} waiting={@waiting}/>
      <div class="row"><AccountMenu profile={@profile}/></div>
    </header>
    <main class="flow">children()</main>
  </div>
}

view AccountMenu(profile: Profile) {
  <menus.Menu class="ghost account" aria-label="Your account">
    view label() {
      <Avatar name={profile.name}/>
      <span class="wide-only">
        {profile.name}
        <small>{profile.jobs.map(job => Text(job.title)).join(", ")}</small>
      </span>
    }
    <menus.MenuLink href="/account">"Your password"</menus.MenuLink>
    <menus.MenuItem on.click={Server.sign_out("/")}>"Sign out"</menus.MenuItem>
  </menus.Menu>
}
