// What the screens share.
import avatar { Avatar }
import icons { Icon }
import router
import widgets/dialog
import widgets/menus
import widgets/toasts
import widgets/tooltips
import ../../src/account { Me }
import ./sign_in { SignInAgain }

// Goes around every screen.
view Layout(children: view()) {
  <title>"Seed Catalogs by Climate"</title>
  if Server.session_ended { <SignInAgain/> }

  // An invisible screen keeps its typing and its scroll position.
  <div class.signed-out={Server.session_ended}>children()</div>
  <dialog.ConfirmDialog/>
  <toasts.ToastList/>
  <tooltips.Tooltips/>

  // The last title wins, and the screen's may be private.
  if Server.session_ended { <title>"Sign in again"</title> }
}

// Goes around the forms for signing in, and around errors.
pub view Doorway(children: view()) in Layout {
  <main class="flow doorway">
    <Brand/>
    children()
  </main>
}

// Goes around the app's own screens, and offers each person just those that they may open.
pub view Shell(children: view()) in Layout {
  live me = await Server.account.me()
  live duties = @me?.duties else []

  task live { await Server.follow_changes() }

  <div class="shell">
    <header>
      <Brand/>
      <nav>
        <NavLink href="/" section="catalogs"><Icon name={icons.book_open}/>"Catalogs"</NavLink>
        <NavLink href="/garden" section="garden"><Icon name={icons.shovel}/>"My garden"</NavLink>
        if not @duties.is_empty() {
          <NavLink href="/regions" section="regions">
            <Icon name={icons.mountain}/>"Regions"
          </NavLink>
          <NavLink href="/varieties" section="varieties">
            <Icon name={icons.bean}/>"Varieties"
          </NavLink>
          <NavLink href="/releases" section="releases"><Icon name={icons.send}/>"Releases"</NavLink>
        }
        if @duties.has(:manage) {
          <NavLink href="/people" section="people"><Icon name={icons.users}/>"People"</NavLink>
        }
      </nav>
      <div class="row">
        if @me is some(me) {
          <AccountMenu me={me}/>
        } else {
          <a class="button" href="/sign-in">"Sign in"</a>
        }
      </div>
    </header>
    <main class="flow">children()</main>
  </div>
}

view Brand() {
  <a class="brand" href="/"><Icon name={icons.sprout}/>"Seed Catalogs"</a>
}

view NavLink(section: Str, children: view(), ...a) {
  live is_current = (router.segments().first() else "catalogs") == section

  <a aria-current={if @is_current { "page" }} ...>
    children()
  </a>
}

view AccountMenu(me: Me) {
  <menus.Menu aria-label="Your account menu" class="ghost">
    view label() {
      <Avatar name={me.name}/>
      <span class="account-name">{me.name}</span>
    }
    <menus.MenuLink href="/account">"Your account"</menus.MenuLink>
    <menus.MenuItem on.click={Server.sign_out("/")}>"Sign out"</menus.MenuItem>
  </menus.Menu>
}

// An input and its label. If what's typed is refused, Stet puts the reason after the label, inside
// the div.
pub view Field(label: Str, ...input) {<div><label>{label} <input .../></label></div>}
