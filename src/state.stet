// What the server saves, and the rules that it follows. Rows are held in memory, and each change is
// synced to a log on disk before the reply is sent.
import unicode
import server/members
import server/saved_state
import server/store
import ../share/equipment { Equipment }
import ../share/grid { Square }
import ./calendar { Calendar }
import ./roles { Role }

// A form shows the message that follows each `where`.
pub type UserName = Text
  where not it.is_blank() and it.char_count() <= 100, "Enter a name of up to 100 characters."

pub type TeamName = Text
  where not it.is_blank() and it.char_count() <= 40, "Enter a name of up to 40 characters."

// `color` is a position in the page's list of team colors.
pub data Team { name: TeamName, color: Int }

// `has_left` is true while their account is disabled.
pub data Employee { name: UserName, team_id: Text? = none, has_left: Bool = false }

pub type DeskName = Text
  where not it.is_blank() and it.char_count() <= 8, "Enter a name of up to 8 characters."

pub data Desk { name: DeskName, square: Square, equipment: List<Equipment> }

pub data DeskIndexes { square: store.Index<(Int, Int)>, name: store.Index<Text> }

pub DeskIndexes is store.Indexes<Text, Desk> {
  fn add_keys(edit self, _id: Text, desk: Desk) {
    @square.add_unique((desk.square.row, desk.square.column))
    @name.add_unique(unicode.name_key(desk.name))
  }
}

// One person's day. Unless it's pinned, its desk may change whenever the day is rearranged.
pub data Booking { desk_id: Text, needs: List<Equipment>, is_pinned: Bool }

pub type State {
  pub calendar: Calendar = Calendar {},
  pub employees: store.Table<Text, Employee> = store.Table(),                       // by user id
  pub teams: store.Table<Text, Team> = store.Table(),                               // by id
  pub desks: store.Table<Text, Desk, store.InMemory, DeskIndexes> = store.Table(),  // by id
}

pub State is store.Tables

pub const database = saved_state.Database<State>.new()

// Users sign in with an email address that they've shown is theirs. Their session is in a cookie.
pub const store_options: saved_state.Options = saved_state.Options {
  members: members.Options {
    token_transport: :cookie,
    names: :confirmed_emails,
    // So that an admin who leaves can be removed by another. Any admin can then demote or disable
    // the rest, so say that in your README.
    top_role: Role.admin.rank(),
  },
}

pub State is saved_state.Stored {
  keeps_members = true
  keeps_jobs = true
  staff_role = Role.staff.rank()  // The lowest rank for an export that takes `Staff`.

  // This runs after every change, whichever mutation, job or sign-up made it. If a rule is broken,
  // nothing is saved. To add a rule, copy one of these, and test it in state.tests.
  fn rules(before: State, after: State, edit tx: saved_state.Tx) {
    // A new table won't compile until it's listed here. Give it a rule, or write `name: _`.
    State { calendar: _, employees, teams, desks } = after

    is_manager = tx.role >= Role.staff.rank()
    same_office = after.calendar == before.calendar
      and desks.all_changes(before.desks, (_, _, _) => false)
      and teams.all_changes(before.teams, (_, _, _) => false)
    tx.guard_rule("only a manager changes the calendar, desks and teams", is_manager or same_office)

    is_just_joining = employees.all_changes(before.employees, (id, previous, current) => {
      id == tx.user_id and previous is none and current?.team_id is none
    })

    tx.guard_rule("only a manager changes who is in a team", is_manager or is_just_joining)
  }

  fn invariants(before: State, after: State, edit checks: saved_state.Checks) {
    State { employees, teams, .. } = after
    team_exists = employees.all_new_values(
      before.employees,
      employee => employee.team_id,
      team_id => if team_id is some(id) { teams.has(id) } else { true },
    )
    nobody_left_in_it = teams.all_changes(before.teams, (id, _, team) => {
      team is not none or employees.all().values().all(employee => employee.team_id != id)
    })

    checks.guard_rule("everyone's team exists", team_exists and nobody_left_in_it)
  }
}
