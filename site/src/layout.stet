// What the screens share.
import avatar { Avatar }
import drafts { UnsavedDrafts }
import icons { Icon }
import router
import widgets/dialog
import widgets/toasts
import widgets/tooltips
import ../../share/name_display
import ../../src/account
import ./sign_in { SignInAgain }

// Goes around every screen.
pub view Layout(children: view()) {
  <title>"Catch the Planted Bugs"</title>
  if Server.session_ended { <SignInAgain/> }

  // An invisible screen keeps its typing and its scroll position.
  <div class.signed-out={Server.session_ended}>children()</div>

  // The last title wins, and the screen's may be private.
  if Server.session_ended { <title>"Sign in again"</title> }
}

// Goes around the small forms that a visitor can open.
pub view VisitorLayout(children: view()) in Layout { <main class="flow narrow">children()</main> }

// Goes around the screens that need an account.
pub view Shell(children: view()) in Layout {
  live me = await Server.account.me()
  live my_name = name_display.without_controls(@me.name)

  task live { await Server.follow_changes() }

  <div class="shell">
    <header>
      <a class="brand" href="/"><Icon name={icons.bug}/>"Planted Bugs"</a>
      <nav>
        <NavLink href="/" area="rounds"><Icon name={icons.crosshair}/>"Rounds"</NavLink>
        <NavLink href="/leaderboard" area="leaderboard">
          <Icon name={icons.trophy}/>"Leaderboard"
        </NavLink>
        if @me.may_host {
          <NavLink href="/drafts" area="drafts"><Icon name={icons.sprout}/>"Hosting"</NavLink>
        }
        if @me.is_admin {
          <NavLink href="/people" area="people"><Icon name={icons.users}/>"People"</NavLink>
        }
      </nav>
      <div class="row">
        <a class="person" href="/account" aria-label="Your account">
          <Avatar name={@my_name}/>
          <span class="wide-only">{@my_name}</span>
        </a>
        <button class="ghost" on.click={Server.sign_out("/")}>"Sign out"</button>
      </div>
    </header>
    <main class="flow">
      children()
      <UnsavedDrafts/>
    </main>
  </div>
  <dialog.ConfirmDialog/>
  <toasts.ToastList/>
  <tooltips.Tooltips/>
}

// `area` is the first part of the addresses at which the link is the current one.
view NavLink(area: Str, children: view(), ...a) {
  live is_current = (router.segments().first() else "rounds") == area

  <a aria-current={if @is_current { "page" }} ...>
    children()
  </a>
}

// An input and its label. If what's typed is refused, Stet puts the reason after the label, inside
// the div.
pub view Field(label: Str, ...input) {<div><label>{label} <input .../></label></div>}

// One figure in a `<dl class="stats">`, with a note below it.
pub view Stat(label: Str, figure: Str, children: view()) {
  <div><dt>{label}</dt><dd>{figure}</dd><dd>children()</dd></div>
}
