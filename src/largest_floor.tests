// The most work that a change can be given, on a floor with a desk on every square. A test measures
// CPU time by counting steps, so it's the same on any machine. The scripts in slow/ use a clock.
import random
import tasks
import server/saved_state
import server/scenarios
import ../share/equipment { Equipment }
import ../share/grid { Area, max_columns, max_rows, Square }
import ./bookings
import ./calendar { Calendar, Weekday }
import ./desks
import ./main { play }
import ./state {
  all_bookings, Booking, Desk, Employee, empty_office, is_anyone_waiting, plant_booking,
  plant_usual_days, State,
}
import ./usual_days { Outcome }
import ./helpers/accounts { signed_in }
import ./helpers/dates { monday, tuesday }
import ./helpers/hiring { hire }
import ./helpers/requests { adding_holiday, booking, removing_holiday, save_usual, set_calendar }

const every_day: List<Weekday> = [1, 2, 3, 4, 5, 6, 7]

fn every_square() -> List<Square> {
  last = Square { column: max_columns, row: max_rows }
  Area { first: Square { column: 1, row: 1 }, last }.squares()
}

// ## A manager's change

test "the largest floor, booked solid for eight weeks, can still lose a desk" {
  set_time_limit(2m)
  var db = empty_office()
  dates = monday.through(monday.plus_days(7 * calendar.weeks_ahead) else never)
  for number, square in every_square() {
    id: Text = "{number}"
    db.desks.insert(id, Desk { name: id, square, equipment: [] })
    db.employees.insert(id, Employee { name: id, team_id: "{number % 20}" })
    if number == 0 { continue }
    for date in dates {
      plant_booking(edit db, date, id, Booking { desk_id: id, needs: [], is_pinned: false })
    }
  }

  db.desks.remove("7")
  expect db.rearrange_all_days(saved_state.fake_tx("0", monday.start_of_day())) is none
  desk_ids = all_bookings(db).map(((_, it)) => it.desk_id)
  expect desk_ids.size == 383 * 57 and not desk_ids.has("7")
}

// ## Usual days, with everyone waiting for every date

// Each desk has each kind of equipment by `supply`'s chance, and each person needs it by
// `demand`'s.
data Crowd { headcount: Int = 384, teams: Int, supply: F64 = 0.0, demand: F64 = 0.0 }

fn Crowd.waiting(self) -> State {
  var db = empty_office(), rng = random.new(@teams)
  db.calendar = Calendar { open_days: every_day }
  for number, square in every_square() {
    kinds = Equipment.all.filter(_ => rng.chance(@supply))
    db.desks.insert("{number}", Desk { name: "{number}", square, equipment: kinds })
  }

  for number in 0..@headcount {
    id: Text = "{number}"
    db.employees.insert(id, Employee { name: id, team_id: "{number % @teams}" })
    plant_usual_days(edit db, id, every_day, Equipment.all.filter(_ => rng.chance(@demand)))
  }

  db
}

// Makes a change, which must take less than the five seconds that anyone may be kept waiting.
fn promptly(db: State, change: concurrent fn(edit State)) -> State {
  tasks.isolated(limits: tasks.Limits { cpu: :total(5s) }, () => {
    var changed = copy db
    change(edit changed)
    changed
  })
}

test "whatever the teams and the needs, no change that usual days make holds up the office" {
  set_time_limit(3m)
  crowd = each(
    Crowd { teams: 1 },
    Crowd { teams: 2 },
    Crowd { teams: 8 },
    Crowd { teams: 24 },
    Crowd { teams: 192 },
    Crowd { teams: 4, headcount: 800 },
    Crowd { teams: 8, supply: 0.2, demand: 0.1 },
    Crowd { teams: 3, headcount: 500, supply: 0.5, demand: 0.4 },
  )

  tx = saved_state.fake_tx("0", monday.start_of_day())
  _ = promptly(crowd.waiting(), db => db.book_usual_days(tx))
  booked = promptly(crowd.waiting(), db => { _ = db.save_usual_days(tx, every_day, []) })
  expect all_bookings(booked).count((((_, owner), _)) => owner == "0") == 56
  expect not is_anyone_waiting(booked, tuesday)
  _ = promptly(booked, db => db.follow_up(tx, tuesday))
  _ = promptly(booked, db => { _ = db.save_usual_days(tx, [], []) })
}

// A scene counts each request's steps against its CPU limit.
test "a save just after weekdays reopen is accepted, and whoever was waiting goes first"
    with scenarios {
  set_time_limit(5m)
  play(() => {
    (headcount, team_count, last_weekday) = each((384, 2, 5), (384, 4, 7), (385, 2, 5))
    roster: List<(Text, Text)> =
      List.filled_by(headcount, number => ("p{number}", "Team {number % team_count}"))
    people = hire(roster).map(person => person.client)
    admin = signed_in("admin")
    for square in every_square() { _ = admin.send(Server.desks.add(square, [])) }

    // To keep the test short, these saves have nothing to book.
    sundays = calendar.within_reach(monday).filter(date => date.weekday() == 7)
    for date in sundays { admin.send(adding_holiday(date)) }
    weekdays = every_day[..last_weekday].list()
    set_calendar([7])
    for person in people[..headcount - 1] { _ = save_usual(person, weekdays) }
    for date in sundays { admin.send(removing_holiday(date)) }
    set_calendar(weekdays)

    dates = 8 * weekdays.size
    expect save_usual(people[headcount - 1], weekdays)
      == if headcount == 384 {
        Outcome { booked: dates }
      } else {
        Outcome { booked: 0, missed: dates }
      }

    for person in people[..384] { expect person.send(Server.bookings.upcoming()).size == dates }
    people[0].send(booking(monday))
  })
}
