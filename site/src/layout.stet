// What the screens share.
import ./sign_in { SignInAgain }

// Goes around every screen.
pub view Layout(children: view()) {
  <title>"Missed Check-In"</title>
  if Server.session_ended { <SignInAgain/> }

  // Her device may be searched, so nothing that's typed is stored on it.
  <div class.signed-out={Server.session_ended} data-never-store="">children()</div>

  // The last title wins, and the screen's may be private.
  if Server.session_ended { <title>"Sign in again"</title> }
}

// Goes around the screens that need no account.
pub view PlainLayout(children: view()) in Layout { <main class="flow narrow">children()</main> }

// An input and its label. If what's typed is refused, Stet puts the reason after the label, inside
// the div.
pub view Field(label: Str, hint: Str? = none, ...input) {
  <div>
    <label>{label} <input aria-description={hint} .../></label>
    if hint is some(words) { <small class="hint">{words}</small> }
  </div>
}
