// What the screens share.
import avatar { Avatar }
import icons { Icon }
import widgets/dialog
import widgets/toasts
import ../../src/account
import ./sign_in { SignInAgain }

// Goes around every screen.
pub view Layout(children: view()) {
  live name = await Server.account.name_if_signed_in()

  <title>"Blind Repeat"</title>
  if Server.session_ended { <SignInAgain/> }

  // An invisible screen keeps its typing and its scroll position.
  <div class="shell" class.signed-out={Server.session_ended}>
    <header class="screen-only">
      <a class="brand" href="/"><Icon name={icons.leaf}/>"Blind Repeat"</a>
      if @name is some(name) { <AccountButtons name={name}/> }
    </header>
    <main class="flow">children()</main>
  </div>
  <dialog.ConfirmDialog/>
  <toasts.ToastList/>

  // The last title wins, and the screen's may be private.
  if Server.session_ended { <title>"Sign in again"</title> }
}

view AccountButtons(name: Text) {
  <div class="row end">
    <a href="/account" class="button ghost" aria-label="Your account">
      <Avatar name={name}/>
      <span class="wide-only">{name}</span>
    </a>
    <button class="ghost" on.click={Server.sign_out("/")}>"Sign out"</button>
  </div>
}

// Goes around the screens that need an account.
pub view MemberLayout(children: view()) in Layout {
  // This is refused for a visitor, who then gets the sign-in form.
  live _name = await Server.account.my_name()

  // Lab partners work side by side, so each screen follows what the others do.
  task live { await Server.follow_changes() }

  children()
}

// An input and its label. If what's typed is refused, Stet puts the reason after the label, inside
// the div.
pub view Field(label: Str, ...input) {<div><label>{label} <input .../></label></div>}
