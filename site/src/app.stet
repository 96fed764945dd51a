// The page. Each screen is a view with an address, and is only served if its file is imported here.
import calls { CallError }
import site
import ./layout { Layout }
import ./account_screen
import ./seasons_screen
import ./history_screen
import ./markets_screen
import ./packing_screen
import ./people_screen
import ./reset_screens
import ./shipments_screen
import ./sign_in { SignInForm }
import ./stock_screen

// The page uses Stet's default settings.
const config = site.Config {}

// This takes a screen's place if there's no such address, or if a query that the screen awaits is
// refused.
view ErrorPage(error: CallError) at else in Layout {
  <main class="flow narrow doorway">
    // If a session has just ended, the layout is already offering a sign-in.
    if error.kind is :signed_out and not Server.session_ended {
      <SignInForm/>
    } else {
      <h1>{error.message}</h1>
      <a href="/">"Go to the seasons"</a>
    }
  </main>
}
