// Who may see what. Queries get their rows from these functions, and don't test the user
// themselves.
import server/backend { User }
import ./state { Desk, State }

// Everyone who works here may see the floor. The desks come with their ids, in reading order.
pub fn desks(db: State, _user: User) -> List<(Text, Desk)> {
  db.desks.all_by(it => it.square).to_list()
}
