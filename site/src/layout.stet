// What the screens share.
import avatar { Avatar }
import drafts
import icons { Icon }
import router
import widgets/dialog
import widgets/menus
import widgets/toasts
import widgets/tooltips
import ../../src/account { Me }
import ./sign_in { SignInAgain }

// Goes around every screen.
pub view Layout(children: view()) {
  <title>"Braids That Last"</title>
  if Server.session_ended { <SignInAgain/> }

  // An invisible screen keeps its typing and its scroll position.
  <div class.signed-out={Server.session_ended}>children()</div>
  <dialog.ConfirmDialog/>
  <toasts.ToastList/>
  <tooltips.Tooltips/>

  // The last title wins, and the screen's may be private.
  if Server.session_ended { <title>"Sign in again"</title> }
}

// Goes around the screens that need no account.
pub view Lobby(children: view()) in Layout {
  <main class="flow narrow">children()</main>
}

// Goes around the screens that need one.
pub view Shell(children: view()) in Layout {
  live me = await Server.account.me()

  task live { await Server.follow_changes() }

  <div class="shell">
    <header>
      <a class="brand" href="/"><Plait/>"Braids That Last"</a>
      <Navigation is_senior={@me.is_senior}/>
      <div class="row"><AccountMenu me={@me}/></div>
    </header>
    <main class="flow">
      children()
      <drafts.UnsavedDrafts/>
    </main>
  </div>
}

view Navigation(is_senior: Bool) {
  <nav>
    if is_senior {
      <a href="/" aria-current={current("")}><Icon name={icons.calendar_check}/>"Returns"</a>
      <a href="/apprentices" aria-current={current("apprentices")}>
        <Icon name={icons.sprout}/>"Apprentices"
      </a>
    } else {
      <a href="/" aria-current={current("")}><Icon name={icons.sprout}/>"Progress"</a>
    }
    <a href="/jobs" aria-current={current("jobs")}><Icon name={icons.clipboard_list}/>"Jobs"</a>
    if is_senior {
      <a href="/styles" aria-current={current("styles")}><Icon name={icons.sparkles}/>"Styles"</a>
      <a href="/people" aria-current={current("people")}><Icon name={icons.users}/>"People"</a>
    } else {
      <a href="/log" aria-current={current("log")}><Icon name={icons.circle_plus}/>"New job"</a>
    }
  </nav>
}

fn current(area: Str) -> Literal? {
  if (router.segments().first() else "") == area { "page" } else { none }
}

view AccountMenu(me: Me) {
  <menus.Menu class="ghost" aria-label="Your account">
    view label() {
      <Avatar name={me.name}/>
      <span class="account-name">{me.name}</span>
    }
    <menus.MenuLink href="/account">"Name and password"</menus.MenuLink>
    <menus.MenuItem on.click={Server.sign_out("/")}>"Sign out"</menus.MenuItem>
  </menus.Menu>
}

// The app's mark.
pub view Plait() {
  <svg class="plait" viewBox="0 0 20 32" aria-hidden="true">
    for y in [5, 13, 21] {
      <ellipse rx="6" ry="2.6" transform="translate(6.5 {y}) rotate(42)"/>
      <ellipse
        class="second-strand"
        rx="6"
        ry="2.6"
        transform="translate(13.5 {y + 4}) rotate(-42)"
      />
    }
  </svg>
}

// An input and its label. If what's typed is refused, Stet puts the reason after the label, inside
// the div.
pub view Field(label: Str, hint: Str = "", ...input) {
  <div>
    <label>{label} <input .../></label>
    if not hint.is_empty() { <small class="hint">{hint}</small> }
  </div>
}
