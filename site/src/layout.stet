// What the screens share.
import avatar { Avatar }
import icons { Icon }
import router
import widgets/dialog
import widgets/menus
import widgets/toasts
import ../../src/account
import ./sign_in { SignInAgain }

// Goes around every screen.
pub view Layout(children: view()) {
  <title>"Staff Meal Underbid"</title>
  if Server.session_ended { <SignInAgain/> }

  // An invisible screen keeps its typing and its scroll position.
  <div class.signed-out={Server.session_ended}>children()</div>
  <dialog.ConfirmDialog/>
  <toasts.ToastList/>

  // The last title wins, and the screen's may be private.
  if Server.session_ended { <title>"Sign in again"</title> }
}

// Goes around the screens that need an account.
pub view Shell(children: view()) in Layout {
  live me = await Server.account.me()

  // Bids and votes show up as they're made.
  task live { await Server.follow_changes() }

  <div class="shell">
    <header>
      <a class="brand" href="/"><Icon name={icons.chef_hat}/>"Staff Meal Underbid"</a>
      <nav>
        <NavLink to="/"><Icon name={icons.receipt_text}/>"Board"</NavLink>
        <NavLink to="/standings"><Icon name={icons.trophy}/>"Standings"</NavLink>
        <NavLink to="/history"><Icon name={icons.book_open}/>"Past meals"</NavLink>
        if @me.is_chef {
          <NavLink to="/people"><Icon name={icons.users}/>"People"</NavLink>
        }
      </nav>
      <div class="row">
        <menus.Menu class="ghost" aria-label="Your menu">
          view label() {
            <Avatar name={@me.name}/>
            <span class="wide-only own-name"><bdi>{@me.name}</bdi></span>
          }
          <menus.MenuLink href="/account">"Your account"</menus.MenuLink>
          <menus.MenuItem on.click={Server.sign_out("/")}>"Sign out"</menus.MenuItem>
        </menus.Menu>
      </div>
    </header>
    children()
  </div>
}

view NavLink(to: Href, children: view()) {
  live section = "/{router.segments().first() else ""}"

  <a href={to} aria-current={if "{to}" == @section { "page" }}>
    children()
  </a>
}

// Goes around the screens that a visitor can see.
pub view Doorway(children: view()) {
  <div class="awning"></div>
  <main class="doorway">
    <div class="pitch">
      <Icon name={icons.chef_hat}/>
      <p class="wordmark">"Staff Meal Underbid"</p>
      <p>
        "The lowest bidder cooks. Stay within your bid and win over the table, and what you save is yours in points."
      </p>
    </div>
    <div class="stack">children()</div>
  </main>
}

// An input and its label. If what's typed is refused, Stet puts the reason after the label, inside
// the div.
pub view Field(label: Str, ...input) {<div><label>{label} <input .../></label></div>}

pub view MoneyField(label: Str, ...input) {
  <div>
    <label>
      {label}
      <span class="input money"><input inputmode="decimal" autocomplete="off" required .../></span>
    </label>
  </div>
}
