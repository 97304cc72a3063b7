// The frames that go around the screens.
import avatar { Avatar }
import icons { Icon }
import router
import widgets/dialog
import widgets/toasts
import ../../src/account
import ./sign_in { SignInAgain }

// Goes around every screen.
pub view Layout(children: view()) {
  <title>"Breaks at Sunset"</title>
  if Server.session_ended { <SignInAgain/> }

  // An invisible screen keeps its typing and its scroll position.
  <div class.signed-out={Server.session_ended}>
    children()
    <dialog.ConfirmDialog/>
    <toasts.ToastList/>
  </div>

  // The last title wins, and the screen's may be private.
  if Server.session_ended { <title>"Sign in again"</title> }
}

// Goes around the screens that need no account.
pub view Doorway(children: view()) in Layout { <Backdrop>children()</Backdrop> }

pub view Backdrop(children: view()) {
  <main class="doorway">
    <hgroup>
      <Icon name={icons.sunset}/>
      <p class="wordmark">"Breaks at Sunset"</p>
      <p>"Iftar breaks, shared fairly, with every desk covered."</p>
    </hgroup>
    children()
  </main>
}

// Goes around the screens that need an account.
pub view Shell(children: view()) in Layout {
  live me = await Server.account.me()

  task live { await Server.follow_changes() }

  <div class="shell">
    <header>
      <a class="brand" href="/"><Icon name={icons.sunset}/>"Breaks at Sunset"</a>
      if @me.is_planner { <PlannerLinks/> }
      <div class="row end">
        <a class="account-link" href="/account" aria-label="Your account">
          <Avatar name={@me.name}/>
          <span class="wide-only">{@me.name}</span>
        </a>
        <button class="ghost" on.click={Server.sign_out("/")}>"Sign out"</button>
      </div>
    </header>
    <main class="flow">children()</main>
  </div>
}

view PlannerLinks() {
  live section = Text(router.segments().first() else "")

  <nav>
    <a href="/" aria-current={if @section == "" { "page" }}>
      <Icon name={icons.moon_star}/>"Home"
    </a>
    <a href="/days" aria-current={if @section == "days" { "page" }}>
      <Icon name={icons.calendar_days}/>"Sheets"
    </a>
    <a href="/roster" aria-current={if @section == "roster" { "page" }}>
      <Icon name={icons.calendar_clock}/>"Roster"
    </a>
    <a href="/waiting" aria-current={if @section == "waiting" { "page" }}>
      <Icon name={icons.hourglass}/>"Waiting"
    </a>
    <a href="/desks" aria-current={if @section == "desks" { "page" }}>
      <Icon name={icons.concierge_bell}/>"Desks"
    </a>
    <a href="/people" aria-current={if @section == "people" { "page" }}>
      <Icon name={icons.users}/>"People"
    </a>
  </nav>
}

// An input and its label. If what's typed is refused, Stet puts the reason after the label, inside
// the div.
pub view Field(label: Str, hint: Str = "", ...input) {
  <div>
    <label>
      {label}
      <input .../>
      if not hint.is_empty() { <small>{hint}</small> }
    </label>
  </div>
}
