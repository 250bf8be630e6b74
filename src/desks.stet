// The desks, which a manager places on the grid.
import server/backend { User }
import ../share/equipment { Equipment }
import ../share/grid { Square }
import ./access
import ./state { State }

pub type DeskName = state.DeskName

pub data Details { name: DeskName, equipment: List<Equipment> }
pub data PlacedDesk { key id: Text, square: Square, details: Details }

fn PlacedDesk.new(id: Str, desk: state.Desk) -> PlacedDesk {
  details = Details { name: desk.name, equipment: desk.equipment }
  PlacedDesk { id, square: desk.square, details }
}

export query list(user: User, db: State) -> List<PlacedDesk> {
  access.desks(db, user).map(((id, desk)) => PlacedDesk(id, desk))
}
