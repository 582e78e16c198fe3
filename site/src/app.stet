// The page. Each screen is a view with an address, in one of the files that's imported here.
import calls { CallError }
import site
import ./layout { Doorway, Layout }
import ./account_screen
import ./board_screen
import ./cook_screen
import ./history_screen
import ./meal_screen
import ./people_screen
import ./reset_screens
import ./sign_in { SignInForm }
import ./standings_screen

const config = site.Config {}

// This takes a screen's place if there's no such address, or if a query that the screen awaits is
// refused.
view ErrorPage(error: CallError) at else in Layout {
  <Doorway>
    // If a session has just ended, the layout is already offering a sign-in.
    if error.kind is :signed_out and not Server.session_ended {
      <SignInForm/>
    } else if error.code == "not_let_in" {
      <WaitingRoom/>
    } else {
      <div class="card stack">
        <h1>{error.message}</h1>
        <a href="/">"Go to the board"</a>
      </div>
    }
  </Doorway>
}

view WaitingRoom() {
  task live { await Server.follow_changes() }

  <div class="card stack">
    <h1>"You're on the list"</h1>
    <p>"Ask a chef to let you in. This page will open as soon as they have."</p>
    <div class="row">
      <a class="button" href="/account">"Your account"</a>
      <button on.click={Server.sign_out("/")}>"Sign out"</button>
    </div>
  </div>
}
