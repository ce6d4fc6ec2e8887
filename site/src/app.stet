// The page. Each screen is a view with an address, in one of the files that's imported here.
must only panic explicitly

import calls { CallError }
import site
import ./layout { Doorstep }
import ./account_screen
import ./errands_screen
import ./history_screen
import ./household_screen
import ./join_screen
import ./places_screen
import ./reset_screens
import ./run_screen
import ./sign_in { Welcome }
import ./start_household { StartHousehold }

const config = site.Config {}

// This takes a screen's place if there's no such address, or if a query that the screen awaits is
// refused.
view ErrorPage(error: CallError) at else in Doorstep {
  // If a session has just ended, the layout is already offering a sign-in.
  if error.kind is :signed_out and not Server.session_ended {
    <Welcome/>
  } else if error.code == "no_household" {
    <StartHousehold/>
  } else {
    <div class="problem"><h1>{error.message}</h1><p><a href="/">"Go to the errands"</a></p></div>
  }
}
