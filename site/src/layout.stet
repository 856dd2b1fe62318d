// What the screens share.
import icons { Icon }
import router
import widgets/dialog
import widgets/toasts
import ../../src/account
import ./sign_in { SignInAgain }

// Goes around every screen.
view Layout(children: view()) {
  <title>"Where Riders Get Off"</title>
  if Server.session_ended { <SignInAgain/> }

  // An invisible screen keeps its typing and its scroll position.
  <div class.signed-out={Server.session_ended}>children()</div>
  <dialog.ConfirmDialog/>
  <toasts.ToastList/>

  // The last title wins, and the screen's may be private.
  if Server.session_ended { <title>"Sign in again"</title> }
}

// Goes around the screens that need no account.
pub view PublicLayout(children: view()) in Layout { <PublicFrame>children()</PublicFrame> }

pub view PublicFrame(children: view()) {
  <div class="shell">
    <header>
      <a class="brand" href="/"><Icon name={icons.train_front}/>"Where Riders Get Off"</a>
      <div class="row end"><a href="/surveys">"For the team"</a></div>
    </header>
    <main class="flow public">children()</main>
  </div>
}

// Goes around the team's screens.
pub view TeamLayout(children: view()) in Layout {
  live name = await Server.account.my_name()
  live allowed = await Server.account.allowed()

  // Shows what riders and colleagues have done meanwhile.
  task live { await Server.follow_changes() }

  <div class="shell">
    <header>
      <a class="brand" href="/surveys" aria-label="Where Riders Get Off">
        <Icon name={icons.train_front}/>
        <span class="wide-only">"Where Riders Get Off"</span>
      </a>
      <nav>
        <a href="/surveys" aria-current={if section() is "surveys" | "new-survey" { "page" }}>
          <Icon name={icons.chart_column}/>"Surveys"
        </a>
        <a href="/studies" aria-current={if section() is "studies" | "new-study" { "page" }}>
          <Icon name={icons.calendar_range}/>"Studies"
        </a>
        <a href="/lines" aria-current={if section() is "lines" | "new-line" { "page" }}>
          <Icon name={icons.route}/>"Lines"
        </a>
        if @allowed.has(:invite) {
          <a href="/people" aria-current={if section() is "people" { "page" }}>
            <Icon name={icons.users}/>"People"
          </a>
        }
      </nav>
      <div class="row">
        <a href="/account">{@name}</a>
        <button class="ghost" on.click={Server.sign_out("/")}>"Sign out"</button>
      </div>
    </header>
    <main class="flow">children()</main>
  </div>
}

fn section() -> Text { router.segments().first() else "" }

// An input and its label. If what's typed is refused, Stet puts the reason after the label, inside
// the div.
pub view Field(label: Str, ...input) {<div><label>{label} <input .../></label></div>}
