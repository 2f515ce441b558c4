// What the screens share.
import avatar { Avatar }
import icons { Icon }
import router
import widgets/dialog
import widgets/toasts
import ../../src/account
import ./sign_in { SignInAgain }

// Goes around every screen.
pub view Layout(children: view()) {
  <title>"Office Bracket Pool"</title>
  if Server.session_ended { <SignInAgain/> }

  // An invisible screen keeps its typing and its scroll position.
  <div class.signed-out={Server.session_ended}>children()</div>

  // The last title wins, and the screen's may be private.
  if Server.session_ended { <title>"Sign in again"</title> }
}

// Goes around the screens that need no account.
pub view Doorway(children: view()) in Layout { <Welcome>children()</Welcome> }

// The sign-in form draws this itself, since it appears in the layout of the screen that was
// refused.
pub view Welcome(children: view()) {
  <main class="flow narrow">
    <hgroup class="masthead">
      <Icon name={icons.trophy}/>
      <p>"Office Bracket Pool"</p>
      <p>"Eight teams, seven picks, and bragging rights until next time."</p>
    </hgroup>
    children()
  </main>
}

// Goes around the screens of someone who is signed in.
pub view Shell(children: view()) in Layout {
  live name = await Server.account.my_name()
  live section = router.segments().first() else ""
  live is_organizer = await Server.account.is_organizer()

  task live { await Server.follow_changes() }

  <div class="shell">
    <header>
      <a class="brand" href="/"><Icon name={icons.trophy}/>"Office Bracket Pool"</a>
      <nav>
        <a href="/" aria-current={if @section is not "people" | "account" { "page" }}>
          <Icon name={icons.network}/>"Pools"
        </a>
        if @is_organizer {
          <a href="/people" aria-current={if @section == "people" { "page" }}>
            <Icon name={icons.users}/>"People"
          </a>
        }
        <a href="/account" aria-current={if @section == "account" { "page" }}>
          <Icon name={icons.user}/>"Account"
        </a>
      </nav>
      <div class="row">
        <Avatar name={@name} title={@name}/>
        <button class="ghost" on.click={Server.sign_out("/")}>"Sign out"</button>
      </div>
    </header>
    <main class="flow">children()</main>
  </div>
  <dialog.ConfirmDialog/>
  <toasts.ToastList/>
}

// An input and its label. If what's typed is refused, Stet puts the reason after the label, inside
// the div.
pub view Field(label: Str, ...input) {<div><label>{label} <input .../></label></div>}
