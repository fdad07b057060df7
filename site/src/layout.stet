// The frames that go around the screens.
import avatar { Avatar }
import icons { Icon }
import router
import widgets/dialog
import widgets/toasts
import widgets/tooltips
import ../../src/account { Me }
import ./sign_in { SignInAgain }

// Goes around every screen.
pub view Layout(children: view()) {
  <title>"Change It Before It Fails"</title>
  if Server.session_ended { <SignInAgain/> }

  // An invisible screen keeps its typing and its scroll position.
  <div class.signed-out={Server.session_ended}>children()</div>
  <dialog.ConfirmDialog/>
  <toasts.ToastList/>
  <tooltips.Tooltips/>

  // The last title wins, and the screen's may be private.
  if Server.session_ended { <title>"Sign in again"</title> }
}

// Goes around the screens for choosing a password.
pub view Lobby(children: view()) in Layout { <main class="flow narrow">children()</main> }

// Goes around the screens for someone who is signed in.
pub view Shell(children: view()) in Layout {
  live me = await Server.account.me()

  task live { await Server.follow_changes() }

  <div class="shell">
    <header class="dark top-bar">
      <Brand/>
      <Navigation me={@me}/>
      <div class="row">
        <a href="/account" class="button ghost" aria-label="Your account">
          <Avatar name={@me.name}/>
          <span class="wide-only">{@me.name}</span>
        </a>
        // This waits for unfinished saves itself, and holds even if the tab is closed meanwhile.
        <button class="ghost" on.click={Server.sign_out("/")}>"Sign out"</button>
      </div>
    </header>
    <main class="flow">children()</main>
  </div>
}

pub view Brand() {
  <a class="brand" href="/"><Icon name={icons.wrench}/>"Change It Before It Fails"</a>
}

type Section = parts | my_ship | ships | people | other

view Navigation(me: Me) {
  live current = section_of(router.segments(), me)

  <nav>
    <NavLink href="/" is_current={@current is :parts}><Icon name={icons.cog}/>"Parts"</NavLink>
    if me.ship_id is some(id) {
      <NavLink href="/ships/{id}" is_current={@current is :my_ship}>
        <Icon name={icons.anchor}/>
        "My ship"
      </NavLink>
    }
    <NavLink href="/ships" is_current={@current is :ships}>
      <Icon name={icons.ship}/>"Ships"
    </NavLink>
    if me.is_superintendent {
      <NavLink href="/people" is_current={@current is :people}>
        <Icon name={icons.users}/>
        "People"
      </NavLink>
    }
  </nav>
}

view NavLink(is_current: Bool, children: view(), ...a) {
  <a aria-current={if is_current { "page" }} ...>
    children()
  </a>
}

fn section_of(path: [Text], me: Me) -> Section {
  match path {
    [] | ["parts", ..] => :parts
    ["ships", id] if me.ship_id == id => :my_ship
    ["ships", ..] => :ships
    ["people"] => :people
    else => :other
  }
}
