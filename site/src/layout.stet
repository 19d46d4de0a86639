// What the screens share.
import avatar { Avatar }
import icons { Icon }
import router
import widgets/dialog
import widgets/toasts
import ../../src/account
import ../../src/my_bags
import ./sign_in { SignInAgain }

// Goes around every screen.
pub view Layout(children: view()) {
  <title>"I Have Your Suitcase"</title>
  if Server.session_ended { <SignInAgain/> }

  // An invisible screen keeps its typing and its scroll position.
  <div class.signed-out={Server.session_ended}>children()</div>

  // The last title wins, and the screen's may be private.
  if Server.session_ended { <title>"Sign in again"</title> }
}

// Goes around a form that needs no account.
pub view Plain(children: view()) in Layout { <main class="flow narrow">children()</main> }

// Goes around the screens that need an account.
pub view Shell(children: view()) in Layout {
  live name = await Server.account.my_name()
  live is_staff = await Server.account.is_staff()
  live has_bags = await Server.my_bags.has_any()

  task live { await Server.follow_changes() }

  <div class="shell">
    <header class="dark">
      <Brand/>
      <nav>
        if @is_staff {
          <NavLink to="/desk" icon={icons.concierge_bell}>"Desk"</NavLink>
          <NavLink to="/reports" icon={icons.clipboard_list}>"All reports"</NavLink>
          <NavLink to="/people" icon={icons.users}>"People"</NavLink>
        }
        if not @is_staff or @has_bags { <NavLink to="/" icon={icons.luggage}>"My bags"</NavLink> }
        if not @is_staff {
          <NavLink to="/report" icon={icons.circle_plus}>"New report"</NavLink>
        }
      </nav>
      <div class="row">
        <a href="/account" aria-label="Your account" title={@name}><Avatar name={@name}/></a>
        // This waits for unfinished saves itself, and holds even if the tab is closed meanwhile.
        <button class="ghost small" on.click={Server.sign_out("/")}>"Sign out"</button>
      </div>
    </header>
    children()
    <dialog.ConfirmDialog/>
    <toasts.ToastList/>
  </div>
}

pub view Brand() {
  <a class="brand" href="/"><Icon name={icons.baggage_claim}/>"I Have Your Suitcase"</a>
}

view NavLink(to: Href, icon: icons.Drawing, children: view()) {
  live is_current = "/{router.segments().first() else ""}" == "{to}"

  <a href={to} aria-current={if @is_current { "page" }}>
    <Icon name={icon}/>children()
  </a>
}

// An input and its label. If what's typed is refused, Stet puts the reason after the label, inside
// the div.
pub view Field(label: Str, ...input) {<div><label>{label} <input .../></label></div>}
