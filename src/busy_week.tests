// Six people and a manager act at random from Monday to Friday. Each answer has to be the one that
// plain_office.tests gives, and after every step the server has to show just what was promised.
import calls { Edit, Seen }
import random { Rng }
import time { Date }
import server/scenarios { move_clock, Reply, TestClient, wait }
import ../share/equipment { Equipment }
import ../share/grid
import ./bookings { Choice }
import ./calendar { Weekday }
import ./days
import ./desks { Details, PlacedDesk }
import ./holidays
import ./main { play }
import ./office { Settings }
import ./people
import ./plain_office { Answer, PlainDesk, PlainOffice, PlainPerson, Request, Seats }
import ./teams
import ./usual_days { Routine }
import ./helpers/accounts { signed_in }
import ./helpers/dates { monday, saturday }
import ./helpers/requests { adding_holiday, removing_holiday }
import ./helpers/sample { small_office }

const steps_per_day = 40

test "whatever anyone does all week, each answer is right and every promise is kept"
    with scenarios {
  set_time_limit(5m)
  play(() => {
    var week = Week(small_office().admin), rng = random.new(each(0..6)), answers = List<Answer>()
    for _ in 0..5 {
      for _ in 0..steps_per_day {
        (caller, request) = week.random_request(edit rng)
        answers.push(week.step(caller, request))
      }

      week.pass_midnight()
    }

    // The week was varied enough to mean something.
    expect Answer.all.all(answer => answers.has(answer))
    expect answers.count(answer => answer is :accepted) >= 60 and week.plain.choices.size >= 10
  })
}

test "the same holds when people have usual days, and weekdays close and reopen" with scenarios {
  set_time_limit(5m)
  play(() => {
    var week = Week(small_office().admin), rng = random.new(each(0..6)), most_missed = 0
    for _ in 0..5 {
      for _ in 0..steps_per_day / 2 {
        (caller, request) = if rng.chance(0.4) {
          week.about_usual_days(edit rng)
        } else {
          week.random_request(edit rng)
        }

        _ = week.step(caller, request)
      }

      week.pass_midnight()
      most_missed =
        max(most_missed, week.plain.people.keys().sum(id => week.plain.missed_days(id).size))
    }

    expect week.plain.marked_usual.size >= 50 and most_missed >= 8
  })
}

test "the same holds when holidays come and go" with scenarios {
  set_time_limit(5m)
  play(() => {
    var week = Week(small_office().admin), rng = random.new(each(0..4)), added = 0, filled = 0
    for _ in 0..5 {
      for _ in 0..steps_per_day / 2 {
        (caller, request) = match rng.below(5) {
          0 | 1 => week.about_a_holiday(edit rng)
          2 => week.about_usual_days(edit rng)
          else => week.random_request(edit rng)
        }

        booked = week.plain.choices.size
        answer = week.step(caller, request)
        if request is :add_holiday(_) and answer is :accepted { added += 1 }
        if request is :remove_holiday(_) and week.plain.choices.size > booked { filled += 1 }
      }

      week.pass_midnight()
    }

    // Several holidays were added, and usual days filled one that was removed.
    expect added >= 4 and filled >= 1
  })
}

// `seats` is the seating as it was last seen.
data Week {
  manager_id: Text,
  clients: Map<Text, TestClient>,
  team_ids: List<Text>,
  plain: PlainOffice,
  seats: Seats = Map(),
}

fn Week.new(manager: TestClient) -> Week {
  everyone = manager.send(Server.people.list())
  Week {
    manager_id: everyone.first_where(person => person.role is :admin)?.id else never,
    clients: Map.of(everyone, person => (person.id, signed_in(person.email.cut('@').0))),
    team_ids: manager.send(Server.teams.directory()).teams.map(team => team.id),
    plain: PlainOffice {
      today: monday,
      desks: shown_desks(manager),
      people: shown_people(manager),
    },
  }
}

fn Week.client(self, person_id: Str) -> TestClient { @clients.get(person_id) else never }
fn Week.manager(self) -> TestClient { @client(@manager_id) }

fn Week.step(edit self, caller: Text, request: Request) -> Answer {
  status = @send(caller, request).status()
  desk_ids = shown_desks(@manager()).keys()
  new_desk_id: Text = desk_ids.first_where(id => not @plain.desks.has(id)) else ""
  answer = @plain.answer(caller, request, @seats, new_desk_id)
  expect (request, status) == (request, answer.status)  // A failure then shows the request.
  if answer is :accepted and request is :set_disabled(id, false) { @sign_in_again(id) }
  if request is :set_open_days(_) | :remove_holiday(_) { let_usual_days_run() }

  seats = @expect_promises_kept()
  if answer is not :accepted { expect seats == @seats }
  @expect_no_needless_move_today(seats)
  @seats = seats
  answer
}

fn Week.pass_midnight(edit self) {
  move_clock(24h)
  let_usual_days_run()
  @plain.today = @plain.today.plus_days(1) else never
  @plain.book_usual_days()

  // Only the date that has just come within reach may differ.
  seats = @expect_promises_kept()
  expect seats.filter(((date, _), _) => date != @plain.today.plus_days(56)) == @seats
  @seats = seats
}

fn let_usual_days_run() {
  move_clock(4m)
  wait(3s)
}

fn Week.sign_in_again(edit self, person_id: Text) {
  for person in @manager().send(Server.people.list()) {
    if person.id == person_id { @clients[person_id] = signed_in(person.name) }
  }
}

// ## What has to be true after each step

// Returns the seating.
fn Week.expect_promises_kept(self) -> Seats {
  expect shown_desks(@manager()) == @plain.desks
  expect shown_people(@manager()) == @plain.people
  expect @manager().send(Server.holidays.upcoming()).map(holiday => holiday.date)
    == @plain.holidays.keys().filter(date => date >= @plain.today).sorted()
  expect @shown_choices() == @plain.choices.filter(((date, _), _) => date >= @plain.today)
  for id, person in @plain.people {
    if not person.is_disabled and not @plain.routines.is_empty() { @expect_usual_days_shown(id) }
  }

  seats = @shown_seats()
  expect seats.size == @plain.choices.size
  for key, choice in @plain.choices {
    desk_id = seats.get(key) else panic("they've lost their day")
    expect seats.count((other, other_desk) => other.0 == key.0 and other_desk == desk_id) == 1
    if key.0 >= @plain.today {
      expect @plain.suits(desk_id, choice)
    } else {
      expect @seats.get(key) == desk_id
    }
  }

  seats
}

fn Week.expect_usual_days_shown(self, id: Text) {
  expect @client(id).send(Server.usual_days.mine()).routine
    == (@plain.routines.get(id) else Routine {})
  missed = @client(id).send(Server.usual_days.missed())
  expect missed.map(day => (day.date, day.reason.contains("canceled"))) == @plain.missed_days(id)
}

// If everyone whose desk still suits them could have stayed at it today, they have.
fn Week.expect_no_needless_move_today(self, seats: Seats) {
  stayers = @seats.filter((key, desk_id) => {
    key.0 == @plain.today
      and @plain.choices.get(key) is some(choice)
      and @plain.suits(desk_id, choice)
  })

  var all_staying = copy @plain
  for key, desk_id in stayers {
    all_staying.choices[key] = Choice { pinned_desk_id: desk_id }
  }

  if all_staying.has_room(@plain.today) {
    expect stayers.all((key, desk_id) => seats.get(key) == desk_id)
  }
}

fn shown_desks(client: TestClient) -> Map<Text, PlainDesk> {
  Map.of(client.send(Server.desks.list()), desk => {
    (desk.id, PlainDesk { square: desk.square, kinds: desk.details.equipment })
  })
}

fn shown_people(manager: TestClient) -> Map<Text, PlainPerson> {
  Map.of(manager.send(Server.people.list()), person => {
    (is_manager, team_id) = (person.role is not :member, person.team?.id)
    (person.id, PlainPerson { is_manager, team_id, is_disabled: person.is_disabled })
  })
}

fn Week.shown_choices(self) -> Map<(Date, Text), Choice> {
  var choices = Map<(Date, Text), Choice>()
  for id, person in @plain.people {
    if person.is_disabled { continue }
    for mine in @client(id).send(Server.bookings.upcoming()) {
      expect mine.is_usual == @plain.marked_usual.has((mine.date, id))
      if mine.date > @plain.today {
        expect mine.has_unmet_needs
          == (mine.is_usual and @plain.routines.get(id)?.needs != mine.choice.needs)
      }

      choices[(mine.date, id)] = mine.choice
    }
  }

  choices
}

fn Week.shown_seats(self) -> Seats {
  var seats: Seats = Map()
  var dates = @plain.booked_dates()
  for date in monday.through(saturday) { dates.add(date) }
  for date in dates {
    for seat in @manager().send(Server.days.seating(date)).seats {
      key = (date, seat.person_id)
      expect seat.is_pinned == (@plain.choices.get(key)?.pinned_desk_id is not none)
      seats[key] = seat.desk_id
    }
  }

  seats
}

// ## Making requests

// Returns who asks, too. Now and then an employee tries what only a manager may do.
fn Week.random_request(self, edit rng: Rng) -> (Text, Request) {
  anyone = rng.choice(@plain.people.keys()) else never
  if rng.chance(0.6) { return (anyone, @about_a_day(anyone, edit rng)) }
  request = if rng.chance(0.65) { @about_a_desk(edit rng) } else { @about_a_person(edit rng) }
  (if rng.chance(0.1) { anyone } else { @manager_id }, request)
}

// Most are for today or tomorrow, so that those days fill up.
fn Week.about_a_day(self, caller: Text, edit rng: Rng) -> Request {
  date = @plain.today.plus_days([-1, 0, 0, 0, 1, 1, 1, 2][rng.below(8)]) else never
  pin: Text? = if rng.chance(0.25) { rng.choice(@plain.desks.keys()) } else { none }
  choice = Choice { needs: some_equipment(edit rng, 0.25), pinned_desk_id: pin }
  is_mistaken = rng.chance(0.1)
  if @plain.choices.has((date, caller)) == is_mistaken { return :book(date, choice) }
  if rng.chance(0.2) { :cancel(date) } else { :change(date, choice) }
}

fn Week.about_usual_days(self, edit rng: Rng) -> (Text, Request) {
  if rng.chance(0.25) {
    open_days: List<List<Weekday>> = [[1, 2, 3, 4, 5], [1, 2, 3, 4], [1, 2, 4, 5]]
    return (@manager_id, :set_open_days(rng.choice(open_days) else never))
  }

  weekdays: List<List<Weekday>> = [[], [3], [5], [3, 5], [3, 5, 6]]
  routine = Routine {
    weekdays: rng.choice(weekdays) else never,
    needs: some_equipment(edit rng, 0.25),
  }

  (rng.choice(@plain.people.keys()) else never, :save_usual_days(routine))
}

// Most are on the weekdays that people have as usual.
fn Week.about_a_holiday(self, edit rng: Rng) -> (Text, Request) {
  caller = if rng.chance(0.1) { rng.choice(@plain.people.keys()) else never } else { @manager_id }
  if rng.chance(0.3) and rng.choice(@plain.holidays.keys()) is some(date) {
    return (caller, :remove_holiday(date))
  }

  offsets = [1, 2, 3, 4, 5, 9, 11, 16, 18, 58, 60, 732]
  (caller, :add_holiday(monday.plus_days(rng.choice(offsets) else never) else never))
}

fn Week.about_a_desk(self, edit rng: Rng) -> Request {
  square = grid.square_at(rng.between(1, 5), rng.between(1, 3)) else never
  kinds = some_equipment(edit rng, 0.4)
  id = rng.choice(@plain.desks.keys()) else return :add_desk(square, kinds)
  match rng.below(4) {
    0 => :add_desk(square, kinds)
    1 => :move_desk(id, square)
    2 => :equip_desk(id, kinds)
    else => :remove_desk(id)
  }
}

fn Week.about_a_person(self, edit rng: Rng) -> Request {
  id = rng.choice(@plain.people.keys()) else never
  team_id = rng.choice(@team_ids) else never
  disabled = @plain.people.filter((_, person) => person.is_disabled).keys()
  match rng.below(5) {
    0 | 1 => :join_team(id, team_id)
    2 => :leave_team(id, team_id)
    else => :set_disabled(rng.choice(disabled) else id, disabled.is_empty())
  }
}

fn some_equipment(edit rng: Rng, chance: F64) -> List<Equipment> {
  var kinds = List<Equipment>()
  for kind in [Equipment.monitor, Equipment.standing] {
    if rng.chance(chance) { kinds.push(kind) }
  }

  kinds
}

// Sends the request as a screen that's up to date would.
fn Week.send(self, caller: Text, request: Request) -> Reply {
  client = @client(caller)
  match request {
    :book(date, choice) => client.post_call(Server.bookings.book(date, choice))
    :change(date, choice) => {
      client.post_call(Server.bookings.change(date, Edit.of(@held(date, caller), choice)))
    }
    :cancel(date) => client.post_call(Server.bookings.cancel(date, Seen.of(@held(date, caller))))
    :save_usual_days(routine) => {
      // Someone who is disabled can't ask what's saved.
      seen = client.send(Server.usual_days.mine()) catch _ { usual_days.SavedRoutine {} }
      client.post_call(Server.usual_days.save(Seen.of(seen), routine))
    }
    :set_open_days(open_days) => {
      seen = Settings { time_zone: "UTC", open_days: @plain.open_days }
      client.post_call(Server.office.update(Edit.of(seen, Settings { ..seen, open_days })))
    }
    :add_holiday(date) => client.post_call(adding_holiday(date))
    :remove_holiday(date) => client.post_call(removing_holiday(date))
    :add_desk(square, kinds) => client.post_call(Server.desks.add(square, kinds))
    :move_desk(id, square) => client.post_call(Server.desks.move(id, square))
    :equip_desk(id, kinds) => {
      seen = @desk(id).details
      client.post_call(Server.desks.update(id, Edit.of(seen, Details { ..seen, equipment: kinds })))
    }
    :remove_desk(id) => client.post_call(Server.desks.remove(Seen.of(@desk(id))))
    :join_team(id, team_id) => client.post_call(Server.teams.add_member(team_id, id))
    :leave_team(id, team_id) => client.post_call(Server.teams.remove_member(team_id, id))
    :set_disabled(id, is_disabled) => client.post_call(Server.people.set_disabled(id, is_disabled))
  }
}

fn Week.held(self, date: Date, person_id: Text) -> Choice {
  @plain.choices.get((date, person_id)) else Choice {}
}

fn Week.desk(self, id: Str) -> PlacedDesk {
  all_desks = @manager().send(Server.desks.list())
  all_desks.first_where(desk => desk.id == id) else never
}
