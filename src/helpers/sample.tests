// A small office for the page tests. It has two tables:
//
//     1 2   5 6      Desks 1 and 2 have a monitor, and 6 is a standing desk.
//     3 4
//
// Ann, Bo, Cy and Di are in Design, Ed and Flo are in Sales, and the admin has no team.
import server/scenarios { TestClient }
import ../../share/equipment { Equipment }
import ../../share/grid { Square }
import ../desks
import ../teams
import ./accounts { invited_with_id, signed_in }

pub data Office {
  admin: TestClient,
  ann: TestClient,
  bo: TestClient,
  cy: TestClient,
  di: TestClient,
  ed: TestClient,
  flo: TestClient,
  desk_ids: List<Text>,
}

pub fn Office.desk(self, number: Int) -> Text { @desk_ids[number - 1] }

const layout: List<(Square, List<Equipment>)> = [
  (Square { column: 1, row: 1 }, [:monitor]),
  (Square { column: 2, row: 1 }, [:monitor]),
  (Square { column: 1, row: 2 }, []),
  (Square { column: 2, row: 2 }, []),
  (Square { column: 4, row: 1 }, []),
  (Square { column: 5, row: 1 }, [:standing]),
]

pub fn small_office() -> Office {
  admin = signed_in("admin")
  (design, sales) = (admin.send(Server.teams.add("Design")), admin.send(Server.teams.add("Sales")))
  Office {
    ann: hire(admin, "ann", design),
    bo: hire(admin, "bo", design),
    cy: hire(admin, "cy", design),
    di: hire(admin, "di", design),
    ed: hire(admin, "ed", sales),
    flo: hire(admin, "flo", sales),
    desk_ids: layout.map(((square, kinds)) => admin.send(Server.desks.add(square, kinds))),
    admin,
  }
}

fn hire(admin: TestClient, name: Str, team_id: Str) -> TestClient {
  (client, id) = invited_with_id(name)
  admin.send(Server.teams.add_member(team_id, id))
  client
}
