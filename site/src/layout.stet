// What the screens share.
import avatar { Avatar }
import icons { Icon }
import router
import widgets/toasts
import widgets/tooltips
import ../../src/account
import ./parts { BannerArt }
import ./sign_in { SignInAgain }

// Goes around every screen.
pub view Layout(children: view()) {
  <title>"Banner Calendar"</title>
  if Server.session_ended { <SignInAgain/> }

  // An invisible screen keeps its typing and its scroll position.
  <div class.signed-out={Server.session_ended}>children()</div>

  // The last title wins, and the screen's may be private.
  if Server.session_ended { <title>"Sign in again"</title> }
}

// Goes around the screens that need no account.
pub view Lobby(children: view()) in Layout {
  <Entrance>children()</Entrance>
}

pub view Entrance(children: view()) {
  <main class="flow entrance">
    <Brand/>
    <BannerArt headline="One homepage banner, with room for every team" color={:indigo}/>
    children()
  </main>
}

// Goes around the screens for staff.
pub view Shell(children: view()) in Layout {
  live me = await Server.account.me()

  // Shows what colleagues have done meanwhile.
  task live { await Server.follow_changes() }

  <div class="shell">
    <header>
      <Brand/>
      <nav>
        <NavLink section=""><Icon name={icons.calendar_range}/>"Calendar"</NavLink>
        <NavLink section="campaigns"><Icon name={icons.megaphone}/>"Campaigns"</NavLink>
        <NavLink section="preview"><Icon name={icons.eye}/>"Preview"</NavLink>
        if @me.may_book {
          <NavLink section="book"><Icon name={icons.circle_plus}/>"Book"</NavLink>
        }
        if @me.is_editor {
          <NavLink section="regions"><Icon name={icons.globe}/>"Regions"</NavLink>
          <NavLink section="people"><Icon name={icons.users}/>"People"</NavLink>
        }
      </nav>
      <div class="row">
        <a class="button ghost" href="/account" aria-label="Your account">
          <Avatar name={@me.name}/>
          <span class="wide-only">{@me.name}</span>
        </a>
        <button class="ghost icon" aria-label="Sign out" on.click={Server.sign_out("/")}>
          <Icon name={icons.log_out}/>
        </button>
      </div>
    </header>
    <main class="flow">children()</main>
  </div>
  <toasts.ToastList/>
  <tooltips.Tooltips/>
}

view Brand() {
  <a class="brand" href="/"><Icon name={icons.panel_top}/>"Banner Calendar"</a>
}

view NavLink(section: Str, children: view()) {
  live is_current = (router.segments().first() else "") == section

  <a
    href={if section.is_empty() { "/" } else { "/{section}" }}
    aria-current={if @is_current { "page" }}
  >
    children()
  </a>
}

// An input and its label. If what's typed is refused, Stet puts the reason after the label, inside
// the div.
pub view Field(label: Str, ...input) {<div><label>{label} <input .../></label></div>}
