// What the screens share.
import avatar { Avatar }
import icons { Icon }
import router
import widgets/dialog
import widgets/toasts
import widgets/tooltips
import ../../src/account
import ./sign_in { SignInAgain }

// Goes around every screen.
pub view Layout(children: view()) {
  <title>"Closed Door Card Sort"</title>
  if Server.session_ended { <SignInAgain/> }

  // An invisible screen keeps its typing and its scroll position.
  <div class.signed-out={Server.session_ended}>children()</div>

  // The last title wins, and the screen's may be private.
  if Server.session_ended { <title>"Sign in again"</title> }
}

// Goes around the screens that need an account.
pub view Shell(children: view()) in Layout {
  live name = await Server.account.my_name()
  live is_researcher = await Server.account.is_researcher()
  live is_admin = await Server.account.is_admin()
  live section = router.segments().first() else ""

  <div class="shell">
    <header>
      <a class="brand" href="/"><Icon name={icons.door_closed}/>"Closed Door"</a>
      if @is_researcher {
        <nav>
          <a href="/" aria-current={if @section is "" | "sort" { "page" }}>
            <Icon name={icons.layers}/>"Take part"
          </a>
          <a href="/studies" aria-current={if @section == "studies" { "page" }}>
            <Icon name={icons.clipboard_list}/>"Your studies"
          </a>
          if @is_admin {
            <a href="/people" aria-current={if @section == "people" { "page" }}>
              <Icon name={icons.users}/>"People"
            </a>
          }
        </nav>
      }
      <div class="row end">
        <a href="/account" aria-label="Your account"><Avatar name={@name}/></a>
        <button class="ghost" on.click={Server.sign_out("/")}>"Sign out"</button>
      </div>
    </header>
    children()
  </div>
  <dialog.ConfirmDialog/>
  <toasts.ToastList/>
  <tooltips.Tooltips/>
}

// Goes around a form that a visitor can use.
pub view VisitorLayout(children: view()) in Layout { <main class="flow narrow">children()</main> }

// An input and its label. If what's typed is refused, Stet puts the reason after the label, inside
// the div.
pub view Field(label: Str, hint: Str = "", ...input) {
  <div>
    <label>{label} <input .../></label>
    if not hint.is_empty() { <small class="muted">{hint}</small> }
  </div>
}
