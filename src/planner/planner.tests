import random
import ../../share/equipment { Equipment }
import ../../share/grid
import ../state { no_desk_yet }

// Reads a picture of a floor, in which `.` is a plain desk, `m` has a monitor, `s` is a standing
// desk, and `b` has both. The desks' ids are their positions, in reading order.
fn floor(rows: [Str]) -> List<(Text, Desk)> {
  var desks = List<(Text, Desk)>()
  for row, line in rows {
    for column, letter in line.bytes {
      if letter == ' ' { continue }
      square = grid.square_at(column + 1, row + 1) else panic("the picture is too large")
      desks.push(("{desks.size}", Desk { name: "desk", square, equipment: kinds_for(letter) }))
    }
  }

  desks
}

fn kinds_for(letter: u8) -> List<Equipment> {
  match letter {
    'm' => [:monitor]
    's' => [:standing]
    'b' => [:monitor, :standing]
    else => []
  }
}

fn newcomer(needs: List<Equipment> = []) -> Booking {
  Booking { desk_id: no_desk_yet, needs, is_pinned: false }
}

fn seated(desk: Int, needs: List<Equipment> = []) -> Booking {
  Booking { desk_id: "{desk}", needs, is_pinned: false }
}

fn pinned(desk: Int) -> Booking { Booking { ..seated(desk), is_pinned: true } }

// Reads a letter for each person's team, or `-` if they have none.
fn teams(letters: Str) -> List<Text?> {
  letters.bytes.map(letter => if letter == '-' { none } else { some("{Char(letter)}") })
}

// ## Fitting everyone in

fn fit(desks: List<(Text, Desk)>, bookings: List<Booking>) -> List<Int>? {
  arrange(desks, bookings, teams("-".repeat(bookings.size)), :ordinary)
}

test "an empty floor seats nobody" {
  expect fit([], []) == some([])
  expect fit([], [newcomer()]) is none
}

test "two people move along to free the only standing desk" {
  bookings = [seated(0, [:monitor]), seated(1), newcomer([:standing])]
  expect fit(floor(["bm."]), bookings) == some([1, 2, 0])
}

test "a pinned person isn't moved to make room" {
  expect fit(floor(["s."]), [pinned(0), newcomer([:standing])]) is none
}

test "a pin displaces someone who hasn't pinned, but not someone who has" {
  expect fit(floor([".."]), [seated(0), pinned(0)]) == some([1, 0])
  expect fit(floor([".."]), [pinned(0), pinned(0)]) is none
}

// Lists every acceptable seating that begins with `chosen`. It shares no code with the planner.
fn all_seatings(
  desks: [(Text, Desk)],
  bookings: [Booking],
  chosen: List<Int> = [],
) -> List<List<Int>> {
  booking = bookings.get(chosen.size) else return [chosen]
  var found = List<List<Int>>()
  for seat, (id, desk) in desks {
    if chosen.has(seat) or (booking.is_pinned and id != booking.desk_id) { continue }
    if booking.needs.any(kind => not desk.equipment.has(kind)) { continue }
    found.append(all_seatings(desks, bookings, chosen + [seat]))
  }

  found
}

fn random_day(seed: Int) -> (List<(Text, Desk)>, List<Booking>) {
  var rng = random.new(seed), desks = floor(["..  .", ".  .."]), bookings = List<Booking>()
  for edit entry in desks { entry.1.equipment = kinds_for(".msb"[rng.below(4)]) }
  for _ in 0..rng.between(1, 6) {
    needs = kinds_for("...ms"[rng.below(5)])
    bookings.push(Booking { ..seated(rng.below(7), needs), is_pinned: rng.chance(0.15) })
  }

  (desks, bookings)
}

test "a day is refused only if there's no way to seat everyone" {
  var refusals = 0
  for seed in 0..500 {
    (desks, bookings) = random_day(seed)
    acceptable = all_seatings(desks, bookings)
    search = if seed % 2 == 0 { Search.same_day } else { Search.ordinary }
    if arrange(desks, bookings, teams("abab-a"[..bookings.size]), search) is some(seats) {
      expect acceptable.has(seats)
    } else {
      expect acceptable.is_empty()
      refusals += 1
    }
  }

  expect 100 < refusals < 400  // Both answers were well tried.
}

test "a refused newcomer doesn't stop the next, and is given the reason at their own turn" {
  newcomers = [
    newcomer([:standing]),
    newcomer([:standing]),
    newcomer([:dock]),
    newcomer(),
    newcomer([:standing]),
  ]
  expect admit(floor(["s.."]), [seated(0)], newcomers)
    == [none, some(:all_suitable_taken), some(:no_such_desk), none, some(:all_taken)]
  expect admit([], [], [newcomer()]) == [some(:no_desks)]
}

test "each newcomer is admitted just if they can be seated with all who came before" {
  var refusals = 0
  for seed in 0..500 {
    (desks, bookings) = random_day(seed)
    newcomers = random_day(seed + 500).1.map(booking => newcomer(booking.needs))
    var booked = copy bookings
    for place, answer in admit(desks, bookings, newcomers) {
      expect (answer is not none) == all_seatings(desks, booked + [newcomers[place]]).is_empty()
      if answer is none { booked.push(newcomers[place]) } else { refusals += 1 }
    }
  }

  expect 400 < refusals < 1_300  // That's of about 1,750, so both answers were well tried.
}

// ## Clusters

// Shows the team at each desk, in reading order.
fn picture(rows: [Str], bookings: List<Booking>, letters: Str, search: Search = :ordinary) -> Text {
  desks = floor(rows)
  seats = arrange(desks, bookings, teams(letters), search) else panic("they don't fit")
  var shown = List.filled(desks.size, u8('.'))
  for person, seat in seats { shown[seat] = letters[person] }
  shown.utf8_lossy()
}

test "teams that are mixed up are sorted out" {
  bookings = [pinned(0), seated(1), seated(2), seated(3), seated(4), seated(5)]
  expect picture(["... ..."], bookings, "ababab") == "aaabbb"
}

test "a team gathers round whoever has pinned a desk, or needs a special one" {
  expect picture([".. .. .."], [seated(0), pinned(5)], "aa") == "....aa"
  expect picture(["...  ..s"], [seated(0), seated(1), newcomer([:standing])], "aaa") == "...aaa"
}

test "equipment comes before company" {
  expect picture(["m....s"], [newcomer([:monitor]), newcomer([:standing])], "aa") == "a....a"
}

test "nobody is moved unless it brings teammates closer" {
  expect picture(["bb...."], [seated(0), seated(1), seated(2)], "aab") == "aab..."
  expect picture(["......"], [seated(0), seated(5)], "--") == "-....-"
}

test "today a newcomer joins their team only if nobody has to get up" {
  expect picture(["....."], [seated(4), newcomer()], "aa", search: :same_day) == "...aa"
  expect picture(["....."], [seated(0), seated(1), newcomer()], "aba", search: :same_day) == "aba.."
}

test "today someone still makes way for a person who needs their desk" {
  expect picture(["s."], [seated(0), newcomer([:standing])], "ab", search: :same_day) == "ba"
}

fn are_neighbors(here: grid.Square, there: grid.Square) -> Bool {
  max((here.row - there.row).abs(), (here.column - there.column).abs()) == 1
}

// Counts the people who have a teammate on one of the eight squares around them.
fn in_company(desks: [(Text, Desk)], letters: Str, seats: [Int]) -> Int {
  sitters = List.filled_by(seats.size, person => (letters[person], desks[seats[person]].1.square))
  sitters.count(((team, here)) => sitters.any(((other_team, there)) => {
    other_team == team and are_neighbors(here, there)
  }))
}

test "on a small floor, as many people have a teammate beside them as could" {
  for seed in 0..300 {
    (desks, bookings) = random_day(seed)
    letters = "ababab"[..bookings.size]
    seats = arrange(desks, bookings, teams(letters), :ordinary) else continue
    best = all_seatings(desks, bookings).map(other => in_company(desks, letters, other)).max()
    expect in_company(desks, letters, seats) == best
  }
}

test "six teams that book in any order end up with a table each" {
  desks = floor(["... ... ...", "... ... ...", "", "... ... ...", "... ... ..."])
  var rng = random.new(each(0..5)), order = "abcdef".repeat(6).into_bytes()
  rng.shuffle(edit order)
  letters = order.utf8_lossy()

  var seats = List<Int>()
  for count in 1..=36 {
    bookings = seats.map(seat => seated(seat)) + [newcomer()]
    seats = arrange(desks, bookings, teams(letters[..count]), :ordinary) else never
  }

  expect tables_used(desks, letters, seats) == 6
}

// Adds up how many tables each team is at.
fn tables_used(desks: [(Text, Desk)], letters: Str, seats: [Int]) -> Int {
  var teams_at_tables = Set<(u8, Int, Int)>()
  for person, seat in seats {
    square = desks[seat].1.square
    teams_at_tables.add((letters[person], square.column / 4, square.row / 3))
  }

  teams_at_tables.size
}

// Each has six desks, and they stand four to a row.
fn tables(rows: Int) -> List<(Text, Desk)> {
  floor(List.filled_by(3 * rows, row => if row % 3 == 2 { "" } else { "... ... ... ..." }))
}

test "however a full floor is mixed up, a thorough search gives each team a table" {
  desks = tables(rows: 4)
  var rng = random.new(each(0..8)), order = "abcdefghijklmnop".repeat(6).into_bytes()
  rng.shuffle(edit order)
  letters = order.utf8_lossy()
  bookings = List.filled_by(desks.size, desk => seated(desk))
  seats = arrange(desks, bookings, teams(letters), :thorough) else never
  expect tables_used(desks, letters, seats) == 16
}

test "a thorough search keeps to pins and needs, and moves nobody once it can do no better" {
  for seed in 0..300 {
    (desks, bookings) = random_day(seed)
    team_ids = teams("ababab"[..bookings.size])
    seats = arrange(desks, bookings, team_ids, :thorough) else continue
    expect all_seatings(desks, bookings).has(seats)
    settled = List.filled_by(seats.size, at => Booking { ..bookings[at], desk_id: "{seats[at]}" })
    expect arrange(desks, settled, team_ids, :thorough) == seats
  }
}

test "on the largest floor, filled at once, everyone has a teammate beside them" {
  desks = floor(List.filled(grid.max_rows, "........................"))
  letters = "abcdefghijklmnopqrstuvwx".repeat(grid.max_rows)
  bookings = List.filled(desks.size, newcomer())
  seats = arrange(desks, bookings, teams(letters), :ordinary) else never
  expect in_company(desks, letters, seats) == grid.max_rows * grid.max_columns
}

// ## When the search is cut short

// What each day gets from a manager's change, if eight weeks of weekdays have bookings.
const brief_search = Search.brief(40)

// So many dates share this that none gets any effort.
const no_search = Search.brief(full_effort + 1)

test "someone isn't moved along just for a teammate to take their desk" {
  // aa.bbb.cc-dd
  // aaa-bbcac.dd   The last `a` has just left team c.
  shown = "aa.bbb.cc-ddaaa-bbcac.dd"
  taken = List.filled_by(shown.size, desk => desk).filter(desk => shown[desk] != '.')
  (desks, letters) = (floor(["............", "............"]), shown.replace(".", ""))
  bookings = taken.map(desk => seated(desk))
  seats = arrange(desks, bookings, teams(letters), brief_search) else never
  last_c = letters.find_last('c') else never
  expect seats[last_c] == taken[last_c]
}

test "two teammates are brought together, however many people with no team come before them" {
  desks = floor(List.filled(grid.max_rows, "........................"))
  letters = "-".repeat(200) + "aa"
  bookings = List.filled_by(200, desk => seated(desk)) + [seated(240), pinned(383)]
  seats = arrange(desks, bookings, teams(letters), brief_search) else never
  expect in_company(desks, "aa", seats[200..]) == 2
}

data BusyDay { desks: List<(Text, Desk)>, bookings: List<Booking>, team_ids: List<Text?> }

// A floor that's three quarters full and has been arranged, after which a few people change teams.
// Some people have no team, some need a monitor, and some have pinned their desks.
fn busy_day(rows: Int, seed: Int) -> BusyDay {
  desks = floor(List.filled(rows, "m..".repeat(8)))
  var rng = random.new(seed), bookings = List<Booking>(), team_ids = List<Text?>()
  for _ in 0..18 * rows {
    bookings.push(newcomer(if rng.chance(0.1) { [:monitor] } else { [] }))
    team_ids.push(if rng.chance(0.15) { none } else { some("{rng.below(3 * rows)}") })
  }

  for person, seat in arrange(desks, bookings, team_ids, :ordinary) else never {
    bookings[person] = Booking {
      ..seated(seat, bookings[person].needs),
      is_pinned: rng.chance(0.1),
    }
  }

  for _ in 0..3 {
    team_ids[rng.below(team_ids.size)] = some("{rng.below(3 * rows)}")
  }

  BusyDay { desks, bookings, team_ids }
}

fn BusyDay.rearranged(self, search: Search) -> List<Int> {
  arrange(@desks, @bookings, @team_ids, search) else never
}

// This is none unless a teammate of theirs is in.
fn BusyDay.cluster_of(self, person: Int) -> Text? {
  if @team_ids.count(id => id == @team_ids[person]) > 1 { @team_ids[person] } else { none }
}

fn BusyDay.could_move(self, person: Int, seat: Int) -> Bool {
  booking = @bookings[person]
  not booking.is_pinned and booking.needs.all(kind => @desks[seat].1.equipment.has(kind))
}

test "however short the search, nobody is moved if the clusters would be the same without that" {
  set_time_limit(3m)
  day = busy_day(rows: each(2, 5, grid.max_rows), seed: each(0..4))
  for search in [no_search, brief_search, Search.ordinary] {
    seats = day.rearranged(search)
    for person, seat in seats {
      previous = day.bookings[person].desk_id.to_int() else never
      if seat == previous { continue }
      match seats.find(previous) {
        some(successor) => if day.could_move(successor, seat) {
          expect day.cluster_of(successor) != day.cluster_of(person)
        }
        none => expect day.cluster_of(person) is not none
      }
    }
  }
}

fn BusyDay.is_beside_team(self, seats: [Int], person: Int, seat: Int) -> Bool {
  for other, theirs in seats {
    if other == person or @team_ids[other] != @team_ids[person] { continue }
    if are_neighbors(@desks[seat].1.square, @desks[theirs].1.square) { return true }
  }

  false
}

test "however short the search, nobody sits alone while their team has a desk to spare beside it" {
  set_time_limit(3m)
  day = busy_day(rows: each(2, 5, grid.max_rows), seed: each(0..4))
  for search in [Search.ordinary, brief_search, no_search] {
    seats = day.rearranged(search)
    for person, seat in seats {
      if day.cluster_of(person) is none or day.is_beside_team(seats, person, seat) { continue }
      for desk in 0..day.desks.size {
        is_spare = match seats.find(desk) {
          some(sitter) => day.cluster_of(sitter) is none and day.could_move(sitter, seat)
          none => true
        }

        if is_spare and day.could_move(person, desk) {
          expect not day.is_beside_team(seats, person, desk)
        }
      }
    }
  }
}

// ## Booking on the day itself

// Counts the free desks that a chain of touching ones joins to this one, and this one too.
fn free_group_size(desks: [(Text, Desk)], free: [Int], start: Int) -> Int {
  var group: List<Int> = [start]
  loop {
    group.push(
      free.first_where(desk => {
        not group.has(desk)
          and group.any(other => are_neighbors(desks[desk].1.square, desks[other].1.square))
      }) else return group.size
    )
  }
}

test "today a newcomer sits beside their team, or else starts it where there's the most room" {
  var firsts = 0, joiners = 0
  for seed in 0..150 {
    var rng = random.new(seed), bookings = List<Booking>(), letters = ""
    squares = List.filled_by(36, _ => "    ...msb"[rng.below(10)]).utf8_lossy()
    desks = floor(List.filled_by(4, row => squares[9 * row..9 * row + 9]))
    for _ in desks {
      letter = "aaabbcdef-"[rng.below(10)]
      needs = kinds_for("....ms"[rng.below(6)])
      held = bookings.map(booking => booking.desk_id.to_int() else never)
      free = List.filled_by(desks.size, desk => desk).filter(desk => not held.has(desk))
      suitable = free.filter(desk => needs.all(kind => desks[desk].1.equipment.has(kind)))
      pin = rng.choice(suitable) else continue
      booking = if rng.chance(0.15) { pinned(pin) } else { newcomer(needs) }
      teammates = held.filter(desk => letters[held.find(desk) else never] == letter)
      letters.push(letter)

      seats = arrange(desks, bookings + [booking], teams(letters), :same_day) else never
      seat = seats[held.size]
      expect seats[..held.size] == held and suitable.has(seat)
      bookings.push(Booking { ..booking, desk_id: "{seat}" })
      if letter == '-' or booking.is_pinned { continue }

      beside = suitable.filter(desk => {
        teammates.any(theirs => are_neighbors(desks[desk].1.square, desks[theirs].1.square))
      })

      if teammates.is_empty() {
        expect free_group_size(desks, free, seat)
          == suitable.map(desk => free_group_size(desks, free, desk)).max()
        firsts += 1
      } else if not beside.is_empty() {
        expect beside.has(seat)
        joiners += 1
      }
    }
  }

  expect firsts > 500 and joiners > 500
}

test "today a free desk beside a teammate beats one across the aisle from many more" {
  row = "........................"
  desks = floor(List.filled(8, row) + ["", row, "", "", "", "", "", "..."])
  held = List.filled_by(192, desk => desk) + [216, 217]
  bookings = held.map(desk => seated(desk)) + [newcomer()]
  seats = arrange(desks, bookings, teams("a".repeat(195)), :same_day) else never
  expect seats[194] == 218
}

test "today anyone who isn't new, or has no team, isn't sent to the largest group" {
  expect picture([". ..."], [newcomer()], "-", search: :same_day) == "-..."
  expect picture([". ..."], [seated(0)], "a", search: :same_day) == "a..."
  expect picture([". ..."], [seated(9)], "a", search: :same_day) == "a..."  // Their desk has gone.
}

test "today the largest group's equipment is left for those who need it" {
  expect picture([". sm."], [newcomer()], "a", search: :same_day) == "...a"
}
