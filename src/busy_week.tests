// Six people and a manager act at random, and a plain record of what each was promised is compared
// with what the server shows after every step.
import calls { Edit, Seen }
import random { Rng }
import time { Date }
import server/scenarios { TestClient }
import ../share/equipment { Equipment }
import ../share/grid
import ./bookings { Choice }
import ./calendar { monday, tuesday }
import ./days
import ./desks { Details }
import ./main { play }
import ./sample { Office, small_office }

test "whatever anyone does, every promise is kept" with scenarios {
  set_time_limit(2m)
  play(() => {
    Office { admin, ann, bo, cy, di, ed, flo, .. } = small_office()
    people = [ann, bo, cy, di, ed, flo]
    var rng = random.new(each(0..4)), promised = Map<(Int, Date), Choice>()
    for _ in 0..120 {
      key = (rng.below(people.size), [monday, tuesday][rng.below(2)])
      if rng.chance(0.3) {
        change_a_desk(admin, edit rng)
      } else if change_a_day(people[key.0], key.1, promised.get(key), edit rng) is some(choice) {
        promised[key] = choice
      } else {
        _ = promised.swap_remove(key)
      }

      for (person, date), choice in promised { expect_kept(people[person], date, choice) }
    }

    expect promised.size >= 4
  })
}

fn expect_kept(person: TestClient, date: Date, choice: Choice) {
  seats = person.send(Server.days.seating(date)).seats
  mine = seats.first_where(seat => seat.is_mine) else panic("they've lost their day")
  all_desks = person.send(Server.desks.list())
  desk = all_desks.first_where(it => it.id == mine.desk_id) else panic("their desk has gone")
  expect choice.needs.all(kind => desk.details.equipment.has(kind))
  expect choice.pinned_desk_id is none or choice.pinned_desk_id == desk.id
  expect seats.count(seat => seat.desk_id == desk.id) == 1
}

// A call that's stopped only by the store's rules gets a 500, with no explanation for the person.
fn is_accepted<T: Owned>(client: TestClient, call: calls.ExportCall<T>) -> Bool {
  status = client.post_call(call).status()
  expect status is 200 | 400
  status == 200
}

fn some_equipment(edit rng: Rng, chance: F64) -> List<Equipment> {
  var kinds = List<Equipment>()
  for kind in [Equipment.monitor, Equipment.standing] {
    if rng.chance(chance) { kinds.push(kind) }
  }

  kinds
}

// Books, changes or cancels a day, and returns what the person has been promised after that.
fn change_a_day(person: TestClient, date: Date, held: Choice?, edit rng: Rng) -> Choice? {
  pin = if rng.chance(0.25) { rng.choice(person.send(Server.desks.list()))?.id } else { none }
  wanted = Choice { needs: some_equipment(edit rng, 0.25), pinned_desk_id: pin }
  is_granted = match held {
    none => is_accepted(person, Server.bookings.book(date, wanted))
    some(choice) => {
      if rng.chance(0.2) {
        person.send(Server.bookings.cancel(date, Seen.of(choice)))
        return none
      }

      is_accepted(person, Server.bookings.change(date, Edit.of(choice, wanted)))
    }
  }

  if is_granted { wanted } else { held }
}

fn change_a_desk(admin: TestClient, edit rng: Rng) {
  desk = rng.choice(admin.send(Server.desks.list())) else return
  square = grid.square_at(rng.between(1, 5), rng.between(1, 3)) else never
  kinds = some_equipment(edit rng, 0.4)
  equipping = Edit.of(desk.details, Details { ..desk.details, equipment: kinds })
  _ = match rng.below(4) {
    0 => is_accepted(admin, Server.desks.add(square, kinds))
    1 => is_accepted(admin, Server.desks.move(desk.id, square))
    2 => is_accepted(admin, Server.desks.update(desk.id, equipping))
    else => is_accepted(admin, Server.desks.remove(Seen.of(desk)))
  }
}
