// The page. Each screen is a view with an address. To add one, write it in a file of its own and
// import that file here.
import calls { CallError }
import site
import ../../src/account
import ./account_screen
import ./ask_screen
import ./board_screen
import ./coverage_screen
import ./due_screen
import ./following_screen
import ./layout { Layout }
import ./levels_screen
import ./people_screen
import ./preview_screen
import ./question_screen
import ./readiness_screen
import ./record_level_screen
import ./reset_screens
import ./sign_in { SignInForm }
import ./workbench_screen

// It forgets changes that nobody has read. Use stops/unread_changes.stet.
claim never uses calls.deciding_on

const config = site.Config {}

// This takes a screen's place if there's no such address, or if a query that the screen awaits is
// refused.
view ErrorPage(error: CallError) at else in Layout {
  live me = Server.account.me()

  // If a session has just ended, the layout is already offering a sign-in.
  if error.kind is :signed_out and not Server.session_ended {
    <SignInForm/>
  } else {
    is_staff_only = error.kind is :forbidden and @me is some(some(me)) and not me.is_staff
    <h1>
      if is_staff_only { "This page is for the observatory's staff." } else { {error.message} }
    </h1>
    <a href="/">"Go to the questions"</a>
  }
}
