// A team that had to sit apart is brought together as soon as a change makes that possible.
import calls { Seen }
import server/scenarios { TestClient }
import ./account { signed_in }
import ./bookings { booking, who_sits }
import ./calendar { tuesday }
import ./days
import ./desks { add_desk }
import ./main { play }
import ./people { invited }
import ./teams { Team }

with scenarios

// On Tuesday, Ann and Bo of Design have the only desks that touch, so Ed and Flo of Sales are
// apart.
data Split { admin: TestClient, ann: TestClient, ann_id: Text, design: Team }

fn Split.new() -> Split {
  admin = signed_in("admin")
  for column in [1, 2, 8, 12, 20] { _ = add_desk(admin, column) }
  team_ids = ["Design", "Sales"].map(name => admin.send(Server.teams.add(name)))
  hired = ["ann", "bo", "ed", "flo"].map(name => invited(name))
  for position, (person, id) in hired {
    admin.send(Server.teams.add_member(team_ids[position / 2], id))
    person.send(booking(tuesday))
  }

  expect who_sits(admin, tuesday) == "ann:1 bo:2 ed:3 flo:4"
  (ann, ann_id) = hired[0]
  Split { design: admin.send(Server.teams.directory()).teams[0], admin, ann, ann_id }
}

fn Split.is_sales_together(self) -> Bool {
  seats = @admin.send(Server.days.seating(tuesday)).seats
  ids = seats.filter(seat => seat.team?.name == "Sales").map(seat => seat.desk_id)
  theirs = @admin.send(Server.desks.list()).filter(desk => ids.has(desk.id))
  theirs.any(one => theirs.any(other => one.square.touches(other.square)))
}

test "a deleted team gives up its table to one that was split" {
  play(() => {
    split = Split()
    split.admin.send(Server.teams.remove(Seen.of(split.design)))
    expect split.is_sales_together()
  })
}
