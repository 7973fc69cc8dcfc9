// The page. Each screen is a view with an address. To add one, write it in a file of its own and
// import that file here.
import calls { CallError }
import router
import site
import ../../src/account
import ./layout { Layout }
import ./account_screen
import ./answer_screen
import ./answers_screen
import ./ask_screen
import ./city_screen
import ./counts_screen
import ./desk_screen
import ./figures_screen
import ./people_screen
import ./request_screens
import ./reset_screens
import ./review_screen
import ./sign_in { SignInForm }

const config = site.Config {}

// Signing in loads this address afresh, and that sends the person on to where their work is.
view SignInScreen() at "/sign-in" in Layout {
  live me = await Server.account.me()

  task move_on {
    if @me is none { return }
    if @me?.is_analyst == true { router.replace("/desk") } else { router.replace("/requests") }
  }

  <title>"Sign in"</title>
  if @me is none { <SignInForm/> }
}

// This takes a screen's place if there's no such address, or if a query that the screen awaits is
// refused.
view ErrorPage(error: CallError) at else in Layout {
  // If a session has just ended, the layout is already offering a sign-in.
  if error.kind is :signed_out and not Server.session_ended {
    <SignInForm/>
  } else {
    <div class="empty">
      <h1>{error.message}</h1>
      <a href="/">"See the published answers"</a>
    </div>
  }
}
