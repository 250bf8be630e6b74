// Who may see what. Queries get their rows from these functions, and don't test the user
// themselves.
part of state

// Everyone who works here may see the floor. The desks come with their ids, in reading order.
pub fn State.visible_desks(self, _user: User) -> List<(Text, Desk)> {
  @desks.all_by(it => it.square).to_list()
}

pub fn State.visible_teams(self, _user: User) -> List<(Text, Team)> { @teams.all().to_list() }

// The people who work here now, including the user.
pub fn State.colleagues(self, _user: User) -> List<(Text, Employee)> {
  @employees.all().to_list().filter(((_, employee)) => not employee.has_left)
}
