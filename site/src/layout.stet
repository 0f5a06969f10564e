// What the screens share.
import icons { Icon }
import router
import widgets/dialog
import widgets/toasts
import ../../src/account
import ../../src/sheets
import ./sign_in { SignInAgain }
import ./typed { Typed }

// Goes around every screen.
pub view Layout(children: view()) {
  <title>"Dry Stone Walling Scores"</title>
  if Server.session_ended { <SignInAgain/> }

  // An invisible screen keeps its typing and its scroll position.
  <div class.signed-out={Server.session_ended}>children()</div>

  // The last title wins, and the screen's may be private.
  if Server.session_ended { <title>"Sign in again"</title> }
}

// Goes around the screens that need an account.
pub view Shell(children: view()) in Layout {
  live name = await Server.account.my_name()
  live is_instructor = await Server.account.is_instructor()
  live own_crew = await Server.sheets.own_crew()

  // Keeps the screen up to date with what the others on the site do.
  task live { await Server.follow_changes() }

  <div class="shell">
    <header>
      <a class="brand" href="/"><Icon name={icons.brick_wall}/>"Walling Scores"</a>
      <nav>
        <NavLink to="/"><Icon name={icons.clipboard_list}/>"Board"</NavLink>
        if @own_crew is some(id) {
          <NavLink to="/crews/{id}"><Icon name={icons.hammer}/>"My wall"</NavLink>
        }
        if @is_instructor {
          <NavLink to="/crews"><Icon name={icons.ruler}/>"Crews"</NavLink>
          <NavLink to="/people"><Icon name={icons.users}/>"People"</NavLink>
        }
      </nav>
      <div class="row">
        <a class="own-name" href="/account"><Typed text={@name}/></a>
        <button class="ghost small" on.click={Server.sign_out("/")}>"Sign out"</button>
      </div>
    </header>
    <main class="flow">children()</main>
  </div>
  <dialog.ConfirmDialog/>
  <toasts.ToastList/>
}

view NavLink(to: Href, children: view()) {
  live is_here = "{to}" == "/{router.segments().join("/")}"

  <a href={to} aria-current={if @is_here { "page" }}>
    children()
  </a>
}

// Goes around the screens for choosing a password.
pub view Entrance(children: view()) in Layout { <main class="flow narrow">children()</main> }

// An input and its label. If what's typed is refused, Stet puts the reason after the label, inside
// the div.
pub view Field(label: Str, ...input) {<div><label>{label} <input dir="auto" .../></label></div>}

// The foot of a dialog's form, with Cancel and then the button that sends it.
pub view DialogButtons(children: view(), on.cancel) {
  <footer>
    <button type="button" on.click={on.cancel()}>"Cancel"</button>
    children()
  </footer>
}
