// What the screens share.
import avatar { Avatar }
import drafts
import icons { Icon }
import router
import widgets/dialog
import widgets/toasts
import ../../src/account
import ./sign_in { SignInAgain }

// Goes around every screen.
pub view Layout(children: view()) {
  <title>"Chapter by Chapter"</title>
  if Server.session_ended { <SignInAgain/> }

  // An invisible screen keeps its typing and its scroll position.
  <div class.signed-out={Server.session_ended}>
    children()
    <dialog.ConfirmDialog/>
    <toasts.ToastList/>
  </div>

  // The last title wins, and the screen's may be private.
  if Server.session_ended { <title>"Sign in again"</title> }
}

// Goes around a form that needs no account.
pub view Narrow(children: view()) in Layout { <main class="flow narrow">children()</main> }

// Goes around the screens that need an account.
pub view Shell(children: view()) in Layout {
  live name = await Server.account.my_name()

  task live { await Server.follow_changes() }

  <div class="shell">
    <header>
      <Brand/>
      <div class="row end">
        <a href="/" class="button ghost" aria-current={if router.segments().is_empty() { "page" }}>
          "Shelf"
        </a>
        <a href="/account" aria-label="Your account" class="account"><Avatar name={@name}/></a>
        <button class="ghost" on.click={Server.sign_out("/")}>"Sign out"</button>
      </div>
    </header>
    <main class="flow">
      children()
      <drafts.UnsavedDrafts/>
    </main>
  </div>
}

pub view Brand() {
  <a class="brand" href="/" aria-label="Chapter by Chapter">
    <Icon name={icons.book_heart}/>
    <span>"Chapter by Chapter"</span>
  </a>
}

// An input and its label. If what's typed is refused, Stet puts the reason after the label, inside
// the div.
pub view Field(label: Str, ...input) {<div><label>{label} <input .../></label></div>}

// The same for longer text.
pub view TextArea(label: Str, hint: Str = "", ...textarea) {
  <div>
    <label>
      {label}
      <textarea aria-label={label} ...></textarea>
      if not hint.is_empty() { <small>{hint}</small> }
    </label>
  </div>
}
