// The page. Each screen is a view with an address, in one of the files that's imported here.
import calls { CallError }
import site
import ./layout { Doorway, Layout }
import ./account_screen
import ./board_screen { HouseRules }
import ./cook_screen
import ./history_screen
import ./meal_screen
import ./people_screen
import ./reset_screens
import ./sign_in { SignInForm }
import ./standings_screen

const config = site.Config {}

// This takes a screen's place if there's no such address, or if a query that the screen awaits is
// refused.
view ErrorPage(error: CallError) at else in Layout {
  // If a session has just ended, the layout is already offering a sign-in.
  if error.kind is :signed_out and not Server.session_ended {
    <Doorway><SignInForm/></Doorway>
  } else if error.code == "not_let_in" {
    <main class="flow narrow">
      <div class="card stack">
        <h1>"You're on the list"</h1>
        <p>"Ask a chef to let you in. This page will open as soon as they have."</p>
      </div>
      <HouseRules/>
    </main>
  } else {
    <main class="flow narrow">
      <h1>{error.message}</h1>
      <p><a href="/">"Go to the board"</a></p>
    </main>
  }
}
