// The page. Each screen is a view with an address. To add one, write it in a file of its own and
// import that file here.
import calls { CallError }
import site
import ./layout { Entrance, Layout }
import ./account_screen
import ./by_hand_screen
import ./guide_screen
import ./lines_screen
import ./matches_screen
import ./months_screen
import ./people_screen
import ./processors_screen
import ./reset_screens
import ./review_screen
import ./sign_in { SignInForm }

// The page's settings, which an ordinary app leaves as they are.
const config = site.Config {}

// This takes a screen's place if there's no such address, or if a query that the screen awaits is
// refused.
view ErrorPage(error: CallError) at else in Layout {
  // If a session has just ended, the layout is already offering a sign-in.
  if error.kind is :signed_out and not Server.session_ended {
    <Entrance><SignInForm/></Entrance>
  } else {
    <div class="empty">
      <h2>{error.message}</h2>
      <a class="button" href="/" rel="external">"Go to the months"</a>
    </div>
  }
}
