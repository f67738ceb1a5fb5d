// The page. Each screen is a view with an address. To add one, write it in a file of its own and
// import that file here.
import calls { CallError }
import site
import ./layout { Layout, PlainFrame }
import ./account_screen
import ./claimants_screen
import ./home_screen
import ./people_screen
import ./reset_screens
import ./board_screen
import ./settings_screen
import ./history_screen
import ./helping_screens
import ./sign_in { SignInForm }

const config = site.Config {}

// This takes a screen's place if there's no such address, or if a query that the screen awaits is
// refused.
view ErrorPage(error: CallError) at else in Layout {
  <PlainFrame>
    // If a session has just ended, the layout is already offering a sign-in.
    if error.kind is :signed_out and not Server.session_ended {
      <p class="tagline">
        "Answer the benefits office at your own pace, with help if you want it."
      </p>
      <SignInForm/>
    } else {
      <h1>{error.message}</h1>
      <p><a href="/">"Go to your home page"</a></p>
    }
  </PlainFrame>
}
