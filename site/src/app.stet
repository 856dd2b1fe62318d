// The page. Each screen is a view with an address, in one of the files that's imported here.
import calls { CallError }
import site
import ./layout { PublicFrame, PublicLayout }
import ./account_screen
import ./line_screens
import ./new_survey_screen
import ./people_screen
import ./reset_screens
import ./ride_screens
import ./sign_in { SignInForm }
import ./studies_screen
import ./study_screen
import ./survey_screen
import ./surveys_screen

const config = site.Config {}

// This takes a screen's place if there's no such address, or if a query that the screen awaits is
// refused.
view ErrorPage(error: CallError) at else in PublicLayout {
  // If a session has just ended, the layout is already offering a sign-in.
  if error.kind is :signed_out and not Server.session_ended {
    // The team's layout has been refused too, so this brings a frame of its own.
    <PublicFrame><SignInForm/></PublicFrame>
  } else {
    <h1>{error.message}</h1>
    <p><a href="/">"See the trains that are being surveyed"</a></p>
  }
}
