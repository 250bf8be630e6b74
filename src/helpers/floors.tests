// Laying out desks.
import server/scenarios { TestClient }
import ../../share/equipment { Equipment }
import ../../share/grid { Square }
import ../desks { PlacedDesk }
import ./accounts { signed_in }

// Adds a desk to the top row, and returns its id.
pub fn add_desk(manager: TestClient, column: grid.Column, kinds: List<Equipment> = []) -> Text {
  manager.send(Server.desks.add(Square { column, row: 1 }, kinds))
}

// Adds a row of desks with no equipment, and returns their ids.
pub fn plain_desks(count: Int) -> List<Text> {
  admin = signed_in("admin")
  List.filled_by(count, position => add_desk(admin, position + 1))
}

// A table is six plain desks, three wide and two deep.
pub fn add_table(admin: TestClient, column: Int, row: Int) {
  for place in 0..6 {
    square = grid.square_at(column + place % 3, row + place / 3) else panic("it's off the grid")
    _ = admin.send(Server.desks.add(square, []))
  }
}

pub fn desk_named(client: TestClient, name: Str) -> PlacedDesk {
  all_desks = client.send(Server.desks.list())
  copy (all_desks.first_where(desk => desk.details.name == name) else panic("no such desk"))
}
