// The page. Each screen is a view with an address, in one of the files that's imported here.
import calls { CallError }
import site
import ./layout { Doorstep, Layout }
import ./account_screen
import ./correction_screen
import ./desk_screen
import ./edition_screen
import ./hand_in_screen
import ./line_screen
import ./month_screen
import ./overview_screen
import ./people_screen
import ./record_screen
import ./register_screen
import ./reissue_screen
import ./reset_screens
import ./revise_screen
import ./sign_in { SignInForm }
import ./subtotals_screen

// A form's draft has the company's figures, so it doesn't stay on a device after a sign-out.
const config = site.Config { erase_unsent_at_sign_out: true }

// This takes a screen's place if there's no such address, or if a query that the screen awaits is
// refused.
view ErrorPage(error: CallError) at else in Layout {
  <Doorstep>
    // If a session has just ended, the layout is already offering a sign-in.
    if error.kind is :signed_out and not Server.session_ended {
      <p class="muted">
        "The register of errors found in closed months, and of when they add up to a reissue."
      </p>
      <SignInForm/>
      <p class="muted">"No account yet? Ask your controller to invite you."</p>
    } else {
      <h1>{error.message}</h1>
      <a href="/">"Go to the closed months"</a>
    }
  </Doorstep>
}
