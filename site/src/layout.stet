// The frames that the screens are drawn in.
import avatar { Avatar }
import icons { Icon }
import router
import widgets/dialog
import widgets/tabs
import widgets/toasts
import widgets/tooltips
import ../../src/account
import ../../src/office
import ./sign_in { SignInAgain }

const app_name = "Desks Near Your Team"

// The first part of the address's path.
live section: Text = router.segments().first() else ""

// Goes around every screen.
pub view Layout(children: view()) {
  <title>{app_name}</title>
  if Server.session_ended { <SignInAgain/> }

  // An invisible screen keeps its typing and its scroll position.
  <div class.signed-out={Server.session_ended}>children()</div>
  <dialog.ConfirmDialog/>
  <toasts.ToastList/>
  <tooltips.Tooltips/>

  // The last title wins, and the screen's may be private.
  if Server.session_ended { <title>"Sign in again"</title> }
}

// Goes around the screens that a visitor can see.
pub view Lobby(children: view()) in Layout { <Welcome>children()</Welcome> }

pub view Welcome(children: view()) {
  <main class="flow narrow lobby">
    <hgroup>
      <p class="brand"><Icon name={icons.layout_grid}/>{app_name}</p>
      <p>"Pick your days, and we'll seat you with your colleagues."</p>
    </hgroup>
    children()
  </main>
}

// Goes around the screens that need an account.
pub view Shell(children: view()) in Layout {
  live name = await Server.account.my_name()
  live is_manager = await Server.account.is_staff()
  live today = await Server.office.today()

  task live { await Server.follow_changes() }

  <div class="shell">
    <header>
      <a class="brand" href="/"><Icon name={icons.layout_grid}/>{app_name}</a>
      <nav>
        <NavLink href="/" label="Week" icon={icons.calendar_range} is_current={@section == ""}/>
        <NavLink
          href="/days/{@today}"
          label="Seating"
          icon={icons.armchair}
          is_current={@section == "days"}
        />
        <NavLink
          href="/my-days"
          label="My days"
          icon={icons.calendar_check}
          is_current={@section == "my-days"}
        />
        if @is_manager {
          <NavLink
            href="/floor"
            label="Manage"
            icon={icons.settings}
            is_current={ManagerTab.from_name(@section) is not none}
          />
        }
      </nav>
      <div class="row">
        <a href="/account" aria-label="Your account" data-tip={@name}><Avatar name={@name}/></a>
        <button class="ghost small" on.click={Server.sign_out("/")}>"Sign out"</button>
      </div>
    </header>
    <main class="flow">children()</main>
  </div>
}

view NavLink(label: Str, icon: icons.Drawing, is_current: Bool, ...a) {
  <a aria-current={if is_current { "page" }} ...>
    <Icon name={icon}/>{label}
  </a>
}

// Each is named after its screen's address.
table ManagerTab | label: Str {
  floor          | "Floor plan"
  teams          | "Teams"
  people         | "People"
  settings       | "Settings"
}

// Goes around the manager's screens. It only saves confusion, since the server checks each call.
pub view ManagerShell(children: view()) in Shell {
  live is_manager = await Server.account.is_staff()

  if @is_manager {
    <tabs.Tabs
      id="manage"
      aria-label="Manage the office"
      items={ManagerTab.all}
      selected={ManagerTab.from_name(@section) else ManagerTab.floor}
      on.select={router.push("/{value.name}")}
    >
      view label(tab) { {tab.label} }
    </tabs.Tabs>
    <tabs.Panel id="manage" class="manager-panel">children()</tabs.Panel>
  } else {
    <p class="empty">"This screen is for office managers."</p>
  }
}

// An input and its label. If what's typed is refused, Stet puts the reason after the label, inside
// the div.
pub view Field(label: Str, ...input) {<div><label>{label} <input .../></label></div>}
