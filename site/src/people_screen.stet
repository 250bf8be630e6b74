// The manager's list of accounts. For anyone else the query is refused, and they get the error
// page.
import fields
import icons { Icon }
import extra/data_table { DataTable }
import widgets/dialog
import widgets/menus
import ../../src/account
import ../../src/people { Person }
import ../../src/roles { Role }
import ./invite_dialog { InviteDialog }
import ./layout { ManagerShell }
import ./team_views { PersonName, TeamBadge }

data Account { id: Text, name: Text, email: Text, team: Text, role: Text, status: Text }

Account is fields.Fields

fn Account.new(person: Person) -> Account {
  Account {
    id: person.id,
    name: person.name,
    email: person.email,
    team: person.team?.name else "No team",
    role: person.role.label,
    status: if person.is_disabled {
      "Disabled"
    } else if person.is_invited {
      "Invited"
    } else {
      "Active"
    },
  }
}

view PeopleScreen() at "/people" in ManagerShell {
  live everyone = await Server.people.list()
  live is_admin = await Server.account.is_admin()
  var is_inviting = false
  live rows = @everyone.map(person => Account(person))
  live columns = [
    data_table.column("name", "Name", cell_class: "wrap"),
    data_table.column("email", "Email"),
    data_table.column("team", "Team", filter: true, cell_class: "wrap"),
    data_table.column("role", "Role"),
    data_table.column("status", "Status"),
    data_table.actions_column("Actions"),
  ]
  live table = data_table.table(@rows, row => row.id, @columns, default_sort: "name")

  <title>"People"</title>
  <header>
    <hgroup><h1>"People"</h1><p>"Only people who have been invited can sign in."</p></hgroup>
    <button class="primary" on.click={@is_inviting = true}>"Invite someone"</button>
  </header>
  <DataTable table={@table} label="People">
    view cell(row, field) {
      person = @everyone.first_where(it => it.id == row.id) else return
      match (field, person.team) {
        ("name", _) => <PersonName name={person.name}/>
        ("team", some(team)) => <TeamBadge team={team}/>
        ("actions", _) => if person.may_change {
          <PersonMenu person={person} is_admin={@is_admin}/>
        }
        else => "{@table.cell_text(row, field)}"
      }
    }
  </DataTable>
  if @is_inviting {
    <InviteDialog is_admin={@is_admin} on.close={@is_inviting = false}/>
  }
}

view PersonMenu(person: Person, is_admin: Bool) {
  action disable() {
    skip if running

    is_sure = await dialog.confirm(
      "Disable {person.name}'s account?",
      detail: "They'll be signed out, and their bookings from today on will be canceled for good.",
      accept: "Disable it",
      is_destructive: true,
    )
    if is_sure { await Server.people.set_disabled(person.id, true) }
  }

  <menus.Menu aria-label="Manage {person.email}" class="ghost icon small">
    view label() { <Icon name={icons.ellipsis}/> }
    for role in Role.all if is_admin and role != person.role {
      <menus.MenuItem on.click={Server.people.set_role(person.id, role)}>
        "Make {role.label.lower_ascii()}"
      </menus.MenuItem>
    }
    if person.is_disabled {
      <menus.MenuItem on.click={Server.people.set_disabled(person.id, false)}>
        "Enable"
      </menus.MenuItem>
    } else {
      <menus.MenuItem on.click={disable()}>"Disable"</menus.MenuItem>
    }
    if person.is_invited {
      <menus.MenuItem on.click={Server.people.withdraw(person.id)}>
        "Withdraw invitation"
      </menus.MenuItem>
    }
  </menus.Menu>
}
