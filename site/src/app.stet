// The page. Each screen is a view with an address. To add one, write it in a file of its own and
// import that file here.
import calls { CallError }
import router
import site
import ../../src/account
import ./layout { Layout, LobbyFrame, Shell }
import ./account_screen
import ./board_screen
import ./depots_screen
import ./fleet_screen
import ./highway_screen
import ./log_screen
import ./people_screen
import ./reset_screens
import ./sign_in { SignInForm }
import ./trailer_screen

// The page's settings.
const config = site.Config {}

// A dispatcher starts at their own depot's board.
view Start() at "/" in Shell {
  live me = await Server.account.me()

  task go_on {
    if @me.desk is some(desk) {
      router.replace("/board/{desk}")
    } else {
      router.replace("/highway")
    }
  }

  <main></main>
}

// This takes a screen's place if there's no such address, or if a query that the screen awaits is
// refused.
view ErrorPage(error: CallError) at else in Layout {
  <LobbyFrame>
    // If a session has just ended, the layout is already offering a sign-in.
    if error.kind is :signed_out and not Server.session_ended {
      <SignInForm/>
    } else {
      <h1>{error.message}</h1>
      <p><a href="/">"Back to the board"</a></p>
    }
  </LobbyFrame>
}
