// The frames that the screens are drawn in.
import avatar { Avatar }
import icons { Icon }
import router
import widgets/dialog
import widgets/toasts
import widgets/tooltips
import ../../src/account
import ./sign_in { SignInAgain }

const app_name = "Desks Near Your Team"

// Goes around every screen.
view Layout(children: view()) {
  <title>{app_name}</title>
  if Server.session_ended { <SignInAgain/> }

  // An invisible screen keeps its typing and its scroll position.
  <div class.signed-out={Server.session_ended}>children()</div>
  <dialog.ConfirmDialog/>
  <toasts.ToastList/>
  <tooltips.Tooltips/>

  // The last title wins, and the screen's may be private.
  if Server.session_ended { <title>"Sign in again"</title> }
}

// Goes around the screens that a visitor can see.
pub view Lobby(children: view()) in Layout {
  <main class="flow narrow lobby">
    <hgroup>
      <p class="brand"><Icon name={icons.layout_grid}/>{app_name}</p>
      <p>"Pick your days, and we'll seat you with your colleagues."</p>
    </hgroup>
    children()
  </main>
}

// Goes around the screens that need an account.
pub view Shell(children: view()) in Layout {
  live name = await Server.account.my_name()
  live is_manager = await Server.account.is_staff()

  task live { await Server.follow_changes() }

  <div class="shell">
    <header>
      <a class="brand" href="/"><Icon name={icons.layout_grid}/>{app_name}</a>
      <nav>
        <a href="/" aria-current={current("")}><Icon name={icons.calendar_range}/>"Week"</a>
        if @is_manager {
          <a href="/floor" aria-current={current("floor")}>
            <Icon name={icons.pencil_ruler}/>"Floor"
          </a>
          <a href="/teams" aria-current={current("teams")}><Icon name={icons.shapes}/>"Teams"</a>
          <a href="/people" aria-current={current("people")}><Icon name={icons.users}/>"People"</a>
          <a href="/settings" aria-current={current("settings")}>
            <Icon name={icons.settings}/>"Settings"
          </a>
        }
      </nav>
      <div class="row">
        <a href="/account" aria-label="Your account" data-tip={@name}><Avatar name={@name}/></a>
        <button class="ghost small" on.click={Server.sign_out("/")}>"Sign out"</button>
      </div>
    </header>
    <main class="flow">children()</main>
  </div>
}

// Goes around the manager's screens. It only saves confusion, since the server checks each call.
pub view ManagerShell(children: view()) in Shell {
  live is_manager = await Server.account.is_staff()

  if @is_manager { children() } else { <p class="empty">"This screen is for office managers."</p> }
}

// The `aria-current` of a link to the screens whose paths begin with `section`.
fn current(section: Str) -> Literal? {
  if (router.segments().first() else "") == section { "page" } else { none }
}

// An input and its label. If what's typed is refused, Stet puts the reason after the label, inside
// the div.
pub view Field(label: Str, ...input) {<div><label>{label} <input .../></label></div>}
