// The frames that go around the screens.
import avatar { Avatar }
import drafts
import icons { Icon }
import router
import widgets/dialog
import widgets/toasts
import ../../src/account { Me }
import ./sign_in { SignInAgain }

// Goes around every screen, including those for visitors.
pub view Layout(children: view()) {
  <title>"Wells in Pairs"</title>
  if Server.session_ended { <SignInAgain/> }

  // An invisible screen keeps its typing and its scroll position.
  <div class.signed-out={Server.session_ended}>children()</div>

  // The last title wins, and the screen's may be private.
  if Server.session_ended { <title>"Sign in again"</title> }
}

// Goes around the small forms that need no account.
pub view VisitorLayout(children: view()) in Layout { <main class="flow narrow">children()</main> }

// Goes around the screens that need an account.
pub view Shell(children: view()) in Layout {
  live me = await Server.account.me()

  // Shows what the rest of the team does meanwhile.
  task live { await Server.follow_changes() }

  <div class="shell">
    <header>
      <a class="brand" href="/"><Logo/>"Wells in Pairs"</a>
      <Navigation me={@me}/>
      <div class="row">
        <a class="account" href="/account" aria-label="Your account">
          <Avatar name={@me.name}/>
          <span class="who">{@me.name} <small>{@me.role.label}</small></span>
        </a>
        <button
          class="ghost icon"
          aria-label="Sign out"
          title="Sign out"
          on.click={Server.sign_out("/")}
        >
          <Icon name={icons.log_out}/>
        </button>
      </div>
    </header>
    <main class="flow">
      children()
      <drafts.UnsavedDrafts/>
    </main>
  </div>
  <dialog.ConfirmDialog/>
  <toasts.ToastList/>
}

view Navigation(me: Me) {
  <nav>
    if me.does_field_work {
      <NavLink section="visits"><Icon name={icons.footprints}/>"Visits"</NavLink>
    }
    <NavLink section="neighborhoods"><Icon name={icons.map}/>"Progress"</NavLink>
    <NavLink section="owners"><Icon name={icons.book_user}/>"Owners"</NavLink>
    <NavLink section="pairs"><Icon name={icons.link}/>"Pairs"</NavLink>
    if me.is_lead {
      <NavLink section="people"><Icon name={icons.users}/>"Team"</NavLink>
    }
  </nav>
}

view NavLink(section: Str, children: view()) {
  <a href="/{section}" aria-current={if router.segments().first() == section { "page" }}>
    children()
  </a>
}

// A shallow well and a deep one, under the ground's surface.
view Logo() {
  <svg class="logo" viewBox="0 0 24 24" aria-hidden="true">
    <path class="shallow" d="M8 5v7"/>
    <path class="deep" d="M16 5v16"/>
    <path d="M2 4h20"/>
  </svg>
}

// An input and its label. If what's typed is refused, Stet puts the reason after the label, inside
// the div.
pub view Field(label: Str, hint: Str = "", ...input) {
  <div>
    <label>
      {label}
      <input .../>
    </label>
    if not hint.is_empty() { <small class="hint">{hint}</small> }
  </div>
}
