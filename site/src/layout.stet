// What the screens share.
import icons { Icon }
import router
import widgets/toasts
import ../../src/account
import ../../src/daybook
import ./accept_dialog { AcceptDialog }
import ./entry_actions { OpenDecision }
import ./sign_in { SignInAgain }

// Goes around every screen.
pub view Layout(children: view()) {
  <title>"The Cover Book"</title>
  if Server.session_ended { <SignInAgain/> }

  // An invisible screen keeps its typing and its scroll position.
  <div class="light" class.signed-out={Server.session_ended}>
    children()
    <toasts.ToastList/>
  </div>

  // The last title wins, and the screen's may be private.
  if Server.session_ended { <title>"Sign in again"</title> }
}

// Goes around the screens that need an account.
pub view Shell(children: view()) in Layout {
  live me = await Server.account.me()
  live waiting = await Server.daybook.in_pencil()

  task live { await Server.follow_changes() }

  <div class="shell">
    <header>
      <a class="brand" href="/"><Icon name={icons.notebook_pen}/>"The Cover Book"</a>
      <nav>
        <NavLink section=""><Icon name={icons.book_open}/>"Daybook"</NavLink>
        <NavLink section="pencil">
          <Icon name={icons.pencil}/>
          "In pencil"
          if not @waiting.is_empty() { <span class="count">"{@waiting.size}"</span> }
        </NavLink>
        <NavLink section="months"><Icon name={icons.sigma}/>"Month's end"</NavLink>
        if @me.is_office {
          <NavLink section="people"><Icon name={icons.users}/>"People"</NavLink>
        }
        if @me.is_head {
          <NavLink section="school"><Icon name={icons.school}/>"School"</NavLink>
        }
      </nav>
      <div class="row">
        <a class="account" href="/account" aria-label="{@me.name}'s account">
          <Icon name={icons.circle_user}/>
          <span>{@me.name}</span>
        </a>
        <button class="ghost small" on.click={Server.sign_out("/")}>"Sign out"</button>
      </div>
    </header>
    children()
    <AcceptDialog/>
    <OpenDecision/>
  </div>
}

view NavLink(section: Str, children: view()) {
  live is_current = (router.segments().first() else "") == section

  // A hole in an address can't be empty.
  address: Href = if section.is_empty() { "/" } else { "/{section}" }

  <a href={address} aria-current={if @is_current { "page" }}>
    children()
  </a>
}

// Goes around the screens that a visitor may open.
pub view Lobby(children: view()) in Layout {
  <main class="flow narrow">children()</main>
}

// An input and its label. If what's typed is refused, Stet puts the reason after the label, inside
// the div.
pub view Field(label: Str, ...input) {<div><label>{label} <input .../></label></div>}
