// A small office for the page tests. It has two tables:
//
//     1 2   5 6      Desks 1 and 2 have a monitor, and 6 is a standing desk.
//     3 4
//
// Ann, Bo, Cy and Di are in Design, Ed and Flo are in Sales, and the admin has no team.
import server/scenarios { TestClient }
import ../../share/equipment { Equipment }
import ../../share/grid { Square }
import ../desks
import ./accounts { signed_in }
import ./hiring { hire }

pub data Office {
  admin: TestClient,
  ann: TestClient,
  bo: TestClient,
  cy: TestClient,
  di: TestClient,
  ed: TestClient,
  flo: TestClient,
  desk_ids: List<Text>,
}

pub fn Office.desk(self, number: Int) -> Text { @desk_ids[number - 1] }

const layout: List<(Square, List<Equipment>)> = [
  (Square { column: 1, row: 1 }, [:monitor]),
  (Square { column: 2, row: 1 }, [:monitor]),
  (Square { column: 1, row: 2 }, []),
  (Square { column: 2, row: 2 }, []),
  (Square { column: 4, row: 1 }, []),
  (Square { column: 5, row: 1 }, [:standing]),
]

const roster: List<(Text, Text)> = [
  ("ann", "Design"),
  ("bo", "Design"),
  ("cy", "Design"),
  ("di", "Design"),
  ("ed", "Sales"),
  ("flo", "Sales"),
]

pub fn small_office() -> Office {
  [ann, bo, cy, di, ed, flo] = hire(roster).map(person => person.client) else never
  admin = signed_in("admin")
  desk_ids = layout.map(((square, kinds)) => admin.send(Server.desks.add(square, kinds)))
  Office { admin, ann, bo, cy, di, ed, flo, desk_ids }
}
