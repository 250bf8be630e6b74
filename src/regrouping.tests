// A team that had to sit apart is brought together as soon as a change makes that possible.
import calls { Edit, Seen }
import server/scenarios { TestClient }
import ../share/grid { Square }
import ./bookings { Choice }
import ./days
import ./desks
import ./main { play }
import ./people
import ./teams { Team }
import ./helpers/accounts { signed_in }
import ./helpers/dates { tuesday }
import ./helpers/floors { add_desk, desk_named }
import ./helpers/hiring { hire }
import ./helpers/requests { booking }
import ./helpers/summaries { who_sits }

with scenarios

// On Tuesday, Ann and Bo of Design have the only desks that touch, so Ed and Flo of Sales are
// apart.
data Split { admin: TestClient, ann: TestClient, ann_id: Text, design: Team }

fn Split.new() -> Split {
  admin = signed_in("admin")
  for column in [1, 2, 8, 12, 20] { _ = add_desk(admin, column) }
  hires = hire([("ann", "Design"), ("bo", "Design"), ("ed", "Sales"), ("flo", "Sales")])
  for person in hires { person.client.send(booking(tuesday)) }
  expect who_sits(admin, tuesday) == "ann:1 bo:2 ed:3 flo:4"
  (ann, ann_id) = (hires[0].client, hires[0].id)
  Split { design: admin.send(Server.teams.directory()).teams[0], admin, ann, ann_id }
}

fn Split.is_sales_together(self) -> Bool {
  seats = @admin.send(Server.days.seating(tuesday)).seats
  ids = seats.filter(seat => seat.team?.name == "Sales").map(seat => seat.desk_id)
  theirs = @admin.send(Server.desks.list()).filter(desk => ids.has(desk.id))
  theirs.any(one => theirs.any(other => one.square.touches(other.square)))
}

type Opening =
  | ann_cancels
  | ann_pins_elsewhere
  | ann_needs_another_desk
  | ann_leaves_her_team
  | ann_joins_another_team
  | ann_is_disabled
  | her_team_is_deleted
  | a_desk_is_added
  | a_desk_is_moved

fn Split.make(self, opening: Opening) {
  spare = desk_named(@admin, "5").id
  match opening {
    :ann_cancels => @ann.send(Server.bookings.cancel(tuesday, Seen.of(Choice {})))
    :ann_pins_elsewhere => @change_anns_day(Choice { pinned_desk_id: spare })
    :ann_needs_another_desk => {
      _ = add_desk(@admin, 24, [:dock])
      @change_anns_day(Choice { needs: [:dock] })
    }
    :ann_leaves_her_team => @admin.send(Server.teams.remove_member(@design.id, @ann_id))
    :ann_joins_another_team => {
      @admin.send(Server.teams.add_member(@admin.send(Server.teams.add("Legal")), @ann_id))
    }
    :ann_is_disabled => @admin.send(Server.people.set_disabled(@ann_id, true))
    :her_team_is_deleted => @admin.send(Server.teams.remove(Seen.of(@design)))
    :a_desk_is_added => _ = add_desk(@admin, 9)
    :a_desk_is_moved => @admin.send(Server.desks.move(spare, Square { column: 9, row: 1 }))
  }
}

fn Split.change_anns_day(self, choice: Choice) {
  _ = @ann.send(Server.bookings.change(tuesday, Edit.of(Choice {}, choice)))
}

test "whatever frees two desks that touch, a team that was split gets them" {
  play(() => {
    split = Split()
    split.make(each(Opening.all))
    expect split.is_sales_together()
  })
}
