import random
import ../../share/equipment { Equipment }
import ../../share/grid

// Reads a picture of a floor, in which `.` is a plain desk, `m` has a monitor, `s` is a standing
// desk, and `b` has both. The desks' ids are their positions, in reading order.
fn floor(rows: [Str]) -> List<(Text, Desk)> {
  var desks = List<(Text, Desk)>()
  for row, line in rows {
    for column, letter in line.bytes {
      if letter == ' ' { continue }
      square = grid.square_at(column + 1, row + 1) else panic("the picture is too large")
      desks.push(("{desks.size}", Desk { name: "desk", square, equipment: kinds_for(letter) }))
    }
  }

  desks
}

fn kinds_for(letter: u8) -> List<Equipment> {
  match letter {
    'm' => [:monitor]
    's' => [:standing]
    'b' => [:monitor, :standing]
    else => []
  }
}

fn newcomer(needs: List<Equipment> = []) -> Booking {
  Booking { desk_id: "", needs, is_pinned: false }
}

fn seated(desk: Int, needs: List<Equipment> = []) -> Booking {
  Booking { desk_id: "{desk}", needs, is_pinned: false }
}

fn pinned(desk: Int) -> Booking { Booking { ..seated(desk), is_pinned: true } }

// ## Fitting everyone in

test "an empty floor seats nobody" {
  expect arrange([], []) == some([])
  expect arrange([], [newcomer()]) is none
}

test "two people move along to free the only standing desk" {
  bookings = [seated(0, [:monitor]), seated(1), newcomer([:standing])]
  expect arrange(floor(["bm."]), bookings) == some([1, 2, 0])
}

test "a pinned person isn't moved to make room" {
  expect arrange(floor(["s."]), [pinned(0), newcomer([:standing])]) is none
}

test "a pin displaces someone who hasn't pinned, but not someone who has" {
  expect arrange(floor([".."]), [seated(0), pinned(0)]) == some([1, 0])
  expect arrange(floor([".."]), [pinned(0), pinned(0)]) is none
}

// Lists every acceptable seating that begins with `chosen`. It shares no code with the planner.
fn all_seatings(
  desks: [(Text, Desk)],
  bookings: [Booking],
  chosen: List<Int> = [],
) -> List<List<Int>> {
  booking = bookings.get(chosen.size) else return [chosen]
  var found = List<List<Int>>()
  for seat, (id, desk) in desks {
    if chosen.has(seat) or (booking.is_pinned and id != booking.desk_id) { continue }
    if booking.needs.any(kind => not desk.equipment.has(kind)) { continue }
    found.append(all_seatings(desks, bookings, chosen + [seat]))
  }

  found
}

fn random_day(seed: Int) -> (List<(Text, Desk)>, List<Booking>) {
  var rng = random.new(seed), desks = floor(["..  .", ".  .."]), bookings = List<Booking>()
  for edit entry in desks { entry.1.equipment = kinds_for(".msb"[rng.below(4)]) }
  for _ in 0..rng.between(1, 6) {
    needs = kinds_for("...ms"[rng.below(5)])
    bookings.push(Booking { ..seated(rng.below(7), needs), is_pinned: rng.chance(0.15) })
  }

  (desks, bookings)
}

test "a day is refused only if there's no way to seat everyone" {
  var refusals = 0
  for seed in 0..500 {
    (desks, bookings) = random_day(seed)
    acceptable = all_seatings(desks, bookings)
    if arrange(desks, bookings) is some(seats) {
      expect acceptable.has(seats)
    } else {
      expect acceptable.is_empty()
      refusals += 1
    }
  }

  expect 100 < refusals < 400  // Both answers were well tried.
}
