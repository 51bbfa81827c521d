// The page. Each screen is a view with an address, in one of the files that's imported here.
import calls { CallError }
import site
import ./account_screen
import ./author/chapters_screen
import ./author/editor_screens
import ./author/paste_screen
import ./author/reactions_screen
import ./author/readers_screen
import ./author/settings_screen
import ./layout { Layout }
import ./people_screen
import ./reader/chapter_screen
import ./reader/invitation_screen
import ./reader/journal_screen
import ./reset_screens
import ./results/comparison_screen
import ./results/results_screen
import ./shelf_screen
import ./welcome { Welcome }

const config = site.Config {}

// This takes a screen's place if there's no such address, or if a query that the screen awaits is
// refused.
view ErrorPage(error: CallError) at else in Layout {
  // If a session has just ended, the layout is already offering a sign-in.
  if error.kind is :signed_out and not Server.session_ended {
    <Welcome/>
  } else {
    <main class="flow narrow dead-end">
      <h1>{error.message}</h1>
      <a href="/" class="button">"Go to your shelf"</a>
    </main>
  }
}
