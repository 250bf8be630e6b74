// An office of tables, for tests of how well people are seated. They stand four to a row, with a
// gap between.
import random
import time { Date }
import server/scenarios { TestClient }
import ../../share/grid { Square }
import ../days
import ../desks
import ../teams
import ./accounts { signed_in }
import ./floors { add_table }
import ./hiring { dealt_to_teams, Hire, recruit }

pub data TableOffice { admin: TestClient, hires: List<Hire> }

// People are dealt to the teams in turn, but aren't in them until `form_teams`.
pub fn TableOffice.new(tables: Int, team_sizes: [Int]) -> TableOffice {
  hires = recruit(dealt_to_teams(team_sizes))
  admin = signed_in("admin")
  add_tables(admin, 0, tables)
  TableOffice { admin, hires }
}

pub fn add_tables(admin: TestClient, from: Int, until: Int) {
  for number in from..until { add_table(admin, 1 + number % 4 * 4, 1 + number / 4 * 3) }
}

pub fn TableOffice.form_teams(self) { hiring.form_teams(@hires) }
pub fn TableOffice.people(self) -> List<TestClient> { @hires.map(person => person.client) }

pub fn TableOffice.shuffled_people(self, seed: Int) -> List<TestClient> {
  var people = @people(), rng = random.new(seed)
  rng.shuffle(edit people)
  people
}

// `alone` counts people with no teammate beside them, and `split` teams at more than one table.
pub data Clusters { present: Int, alone: Int = 0, split: Int = 0 }

pub fn TableOffice.clusters(self, date: Date) -> Clusters {
  squares = Map.of(@admin.send(Server.desks.list()), desk => (desk.id, desk.square))
  seats = @admin.send(Server.days.seating(date)).seats
  sitters = seats.map(seat => (seat.team?.id else never, squares.get(seat.desk_id) else never))
  Clusters {
    present: seats.size,
    alone: sitters.count(((team, here)) => {
      not sitters.any(((theirs, there)) => theirs == team and here.touches(there))
    }),
    split: @admin.send(Server.teams.directory()).teams.count(team => {
      Set.of(sitters.filter(it => it.0 == team.id).map(it => table_at(it.1))).size > 1
    }),
  }
}

fn table_at(square: Square) -> (Int, Int) { (square.column / 4, square.row / 3) }
