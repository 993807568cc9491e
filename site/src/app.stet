// The page. Each screen is a view with an address, in one of the files that's imported here.
import calls { CallError }
import site
import ./layout { Layout }
import ./account_screen
import ./check_in_screen
import ./correspondent_screen
import ./desk_screen
import ./editors_screen
import ./history_screen
import ./note_form
import ./notes_screen
import ./preview_screen
import ./reading_screen
import ./reset_screens
import ./welcome { Welcome }

// A screen that the server drew would be compressed, which src/main.stet gives a reason to avoid.
const config = site.Config { render: :in_browser }

// This takes a screen's place if there's no such address, or if a query that the screen awaits is
// refused.
view ErrorPage(error: CallError) at else in Layout {
  // If a session has just ended, the layout is already offering a sign-in.
  if error.kind is :signed_out and not Server.session_ended {
    <Welcome/>
  } else {
    <div class="empty">
      <h1>{error.message}</h1>
      <a href="/">"Back to the start"</a>
    </div>
  }
}
