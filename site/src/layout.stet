// The frames that go around the screens.
import avatar { Avatar }
import icons { Icon }
import router
import widgets/dialog
import widgets/menus
import widgets/toasts
import ../../share/direction { confined }
import ../../src/account
import ../../src/agenda
import ./parts { Isolated }
import ./sign_in { SignInAgain }

// Goes around every screen.
pub view Layout(children: view()) {
  <title>"Already Passing By"</title>
  if Server.session_ended { <SignInAgain/> }

  // An invisible screen keeps its typing and its scroll position.
  <div class.signed-out={Server.session_ended}>
    children()
    <dialog.ConfirmDialog/>
    <toasts.ToastList/>
  </div>

  // The last title wins, and the screen's may be private.
  if Server.session_ended { <title>"Sign in again"</title> }
}

// Goes around the screens that need no account.
pub view VisitorLayout(children: view()) in Layout {
  <main class="flow narrow">children()</main>
}

pub view MemberLayout(children: view()) in Layout {
  live me = await Server.account.me()
  live mine = await Server.agenda.mine()
  live to_do = @mine.entries.count(entry => entry.needs_answer)

  task live { await Server.follow_changes() }

  // What's soonest changes as time passes, even when nobody has saved anything.
  task follow_the_clock {
    loop {
      await sleep(1m)
      Server.refresh()
    }
  }

  <div class="shell">
    <header>
      <a class="brand" href="/"><Icon name={icons.footprints}/>"Already Passing By"</a>
      <nav aria-label="Main">
        <NavLink href="/" section=""><Icon name={icons.layout_grid}/>"Board"</NavLink>
        <NavLink href="/handovers" section="handovers">
          <Icon name={icons.handshake}/>
          "Handovers"
          if @to_do > 0 {
            <span class="count" title="Waiting for your answer">"{@to_do}"</span>
          }
        </NavLink>
        <NavLink href="/week" section="week"><Icon name={icons.calendar_days}/>"My week"</NavLink>
        <NavLink href="/selling" section="selling"><Icon name={icons.tag}/>"My items"</NavLink>
      </nav>
      <div class="row">
        if @me.is_organizer {
          <a class="button ghost roomy-only" href="/spots">"Organize"</a>
        }
        <AccountMenu me={@me}/>
      </div>
    </header>
    <main class="flow">children()</main>
  </div>
}

pub view OrganizerLayout(children: view()) in MemberLayout {
  <nav class="subnav" aria-label="Organizing">
    <NavLink href="/spots" section="spots">"Spots"</NavLink>
    <NavLink href="/people" section="people">"People"</NavLink>
    <NavLink href="/settings" section="settings">"Settings"</NavLink>
  </nav>
  children()
}

// A link that's marked as current while the path begins with `section`.
view NavLink(section: Str, children: view(), ...a) {
  live is_current = (router.segments().first() else "") == section

  <a aria-current={if @is_current { "page" }} ...>
    children()
  </a>
}

view AccountMenu(me: account.Me) {
  <menus.Menu class="ghost" aria-label="Account menu">
    view label() {
      <Avatar name={confined(me.name)}/>
      <span class="roomy-only own-name"><Isolated text={me.name}/></span>
    }
    if me.is_organizer {
      <menus.MenuLink href="/spots">"Organize the board"</menus.MenuLink>
    }
    <menus.MenuLink href="/account">"Your account"</menus.MenuLink>
    <menus.MenuItem on.click={Server.sign_out("/")}>"Sign out"</menus.MenuItem>
  </menus.Menu>
}
