// What the screens share.
import avatar { Avatar }
import icons { Icon }
import router
import widgets/dialog
import widgets/toasts
import widgets/tooltips
import /share/text_direction { isolate }
import /src/account
import ./sign_in { SignInAgain }

// Goes around every screen.
pub view Layout(children: view()) {
  <title>"Casts Left in the Mold"</title>
  if Server.session_ended { <SignInAgain/> }

  // An invisible screen keeps its typing and its scroll position.
  <div class.signed-out={Server.session_ended}>children()</div>
  <dialog.ConfirmDialog/>
  <toasts.ToastList/>
  <tooltips.Tooltips/>

  // The last title wins, and the screen's may be private.
  if Server.session_ended { <title>"Sign in again"</title> }
}

// The frame for signing in and for errors, which needs nothing from the server.
pub view Doorway(children: view()) in Layout {
  <main class="flow narrow doorway"><Brand/>children()</main>
}

// The frame for every other screen.
pub view Shell(children: view()) in Layout {
  live viewer = await Server.account.viewer()

  task live { await Server.follow_changes() }

  <div class="shell">
    <header>
      <Brand/>
      <nav>
        <NavLink to="/" is_current={is_under("") or is_under("bones")}>
          <Icon name={icons.bone}/>"Catalog"
        </NavLink>
        if @viewer is not none {
          <NavLink to="/basket" is_current={is_under("basket")}>
            <Icon name={icons.shopping_basket}/>"Basket"
          </NavLink>
        }
        if @viewer?.is_staff == false {
          <NavLink to="/orders" is_current={is_under("orders")}>
            <Icon name={icons.package}/>"My orders"
          </NavLink>
        }
        if @viewer?.is_staff == true {
          <NavLink to="/bench" is_current={is_under("bench")}>
            <Icon name={icons.paint_bucket}/>"Bench"
          </NavLink>
          <NavLink to="/all-orders" is_current={is_under("all-orders") or is_under("orders")}>
            <Icon name={icons.package}/>"Orders"
          </NavLink>
          <NavLink to="/people" is_current={is_under("people")}>
            <Icon name={icons.users}/>"People"
          </NavLink>
        }
      </nav>
      <div class="row">
        if @viewer is some(viewer) {
          <a class="account" href="/account" aria-label="Your account">
            <Avatar name={viewer.name}/>
            <span class="wide-only">{isolate(viewer.name)}</span>
          </a>
          <button class="ghost small wide-only" on.click={Server.sign_out("/")}>"Sign out"</button>
        } else {
          <a class="button" href="/sign-in">"Sign in"</a>
        }
      </div>
    </header>
    <main class="flow">children()</main>
  </div>
}

view Brand() {
  <a class="brand" href="/"><Icon name={icons.shell}/>"Casts Left in the Mold"</a>
}

view NavLink(to: Href, is_current: Bool, children: view()) {
  <a href={to} aria-current={if is_current { "page" }}>
    children()
  </a>
}

fn is_under(segment: Str) -> Bool { (router.segments().first() else "") == segment }

// An input and its label. If what's typed is refused, Stet puts the reason after the label, inside
// the div.
pub view Field(label: Str, hint: Str = "", ...input) {
  <div>
    <label>{label} <input .../></label>
    if not hint.is_empty() { <small class="muted">{hint}</small> }
  </div>
}
