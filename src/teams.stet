// The teams, and who is in each.
import calls { Edit, Seen }
import unicode
import server/backend { Staff, Tx, User }
import ../share/colors { team_color_count }
import ./state { State }

pub type TeamName = state.TeamName

pub data Team { key id: Text, name: TeamName, color: Int }
pub data Colleague { key id: Text, name: Text, team_id: Text? }
pub data Directory { teams: List<Team>, people: List<Colleague> }

fn Team.new(id: Str, saved: state.Team) -> Team {
  Team { id, name: saved.name, color: saved.color }
}

pub fn team_of(db: State, person_id: Str) -> Team? {
  id = try db.employees.get(person_id)?.team_id
  Team(id, db.teams.get(id) else panic("everyone's team exists"))
}

// Lists the people who work here, by name.
pub fn everyone(db: State, user: User) -> List<Colleague> {
  var people = List<Colleague>()
  for (id, employee) in db.colleagues(user) {
    people.push(Colleague { id, name: employee.name, team_id: employee.team_id })
  }

  people.sorted_by(person => unicode.name_key(person.name))
}

export query directory(user: User, db: State) -> Directory {
  teams = db.visible_teams(user).map(((id, team)) => Team(id, team))
  Directory {
    teams: teams.sorted_by(team => unicode.name_key(team.name)),
    people: everyone(db, user),
  }
}

// Returns the new team's id.
export mutation add(_: Staff, edit db: State, edit tx: Tx, name: TeamName) -> Text {
  id = tx.new_id()
  check_name_is_free(db, name, id)
  db.teams.insert(id, state.Team { name, color: least_used_color(db) })
  id
}

export mutation rename(_: Staff, edit db: State, id: Text, change: Edit<TeamName>) -> TeamName {
  saved = find(db, id)
  name = change.over(saved.name)
  check_name_is_free(db, name, id)
  db.teams.put(id, state.Team { ..saved, name })
  name
}

export mutation remove(_: Staff, edit db: State, edit tx: Tx, seen: Seen<Team>) {
  id = seen.value.id
  saved = db.teams.get(id) else return
  seen.check_unchanged(Team(id, saved))
  rows = db.employees.all().to_list()
  for done, (person_id, employee) in rows {
    // Whoever is still in the team is yet to come.
    invariant every other: Text {
      if db.employees.row(other)?.team_id == id {
        any later in done..rows.size { rows[later].0 == other and rows[later].1.team_id == id }
      }
    }

    if employee.team_id == id { set_team(edit db, person_id, none) }
  }

  db.teams.remove(id)
  _ = db.rearrange_all_days(tx)  // The desks haven't changed, so everyone still has one.
}

// This takes them out of any other team.
export mutation add_member(_: Staff, edit db: State, edit tx: Tx, id: Text, person_id: Text) {
  _ = find(db, id)
  set_team(edit db, person_id, id)
  db.rearrange_days_of(tx, person_id)
}

// This does nothing if they've since been put in another team.
export mutation remove_member(_: Staff, edit db: State, edit tx: Tx, id: Text, person_id: Text) {
  if db.employees.get(person_id)?.team_id != id { return }
  set_team(edit db, person_id, none)
  db.rearrange_days_of(tx, person_id)
}

fn set_team(edit db: State, person_id: Str, team_id: Text?) {
  is_found = db.employees.update(person_id, employee => { employee.team_id = team_id })
  if not is_found {
    fail calls.not_found("That person's invitation has been withdrawn.")
  }
}

fn find(db: State, id: Str) -> state.Team {
  db.teams.get(id) else fail calls.not_found("That team has been deleted.")
}

fn check_name_is_free(db: State, name: Str, own_id: Str) {
  for (id, team) in db.teams.all().to_list() {
    if id != own_id and unicode.name_key(team.name) == unicode.name_key(name) {
      fail calls.invalid("There's already a team with that name.")
    }
  }
}

fn least_used_color(db: State) -> Int {
  teams = db.teams.all().values()
  colors = List.filled_by(team_color_count, color => color)
  colors.min_by(color => teams.count(team => team.color == color)) else panic("there are colors")
}
