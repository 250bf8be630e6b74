// Who may see what. Queries get their rows from these functions, and don't test the user
// themselves.
import server/backend { User }
import ./state { Desk, Employee, State, Team }

// Everyone who works here may see the floor. The desks come with their ids, in reading order.
pub fn desks(db: State, _user: User) -> List<(Text, Desk)> {
  db.desks.all_by(it => it.square).to_list()
}

pub fn teams(db: State, _user: User) -> List<(Text, Team)> { db.teams.all().to_list() }

// The people who work here now, including the user.
pub fn colleagues(db: State, _user: User) -> List<(Text, Employee)> {
  db.employees.all().to_list().filter(((_, employee)) => not employee.has_left)
}
