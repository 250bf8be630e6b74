// The most work that one change can be given: the largest floor, with everyone waiting for all 56
// dates. A test measures CPU time by counting steps, so it's the same on any machine.
import random
import tasks
import ../share/grid
import ./helpers/dates { monday, tuesday }

const every_day: List<Weekday> = [1, 2, 3, 4, 5, 6, 7]

// Each desk has each kind of equipment by `supply`'s chance, and each person needs it by
// `demand`'s.
data Crowd { headcount: Int = 384, teams: Int, supply: F64 = 0.0, demand: F64 = 0.0 }

fn Crowd.waiting(self) -> State {
  var db = State { calendar: Calendar { open_days: every_day }, usual_saves: @headcount }
  var rng = random.new(@teams)
  floor = grid.with_room_to_grow([Square { column: grid.max_columns, row: grid.max_rows }])
  for number, square in floor.squares() {
    kinds = Equipment.all.filter(_ => rng.chance(@supply))
    db.desks.insert("{number}", Desk { name: "{number}", square, equipment: kinds })
  }

  for number in 0..@headcount {
    id: Text = "{number}"
    db.employees.insert(id, Employee { name: id, team_id: "{number % @teams}" })
    db.usual_days.insert(id, UsualDays {
      since: Map.of(every_day, weekday => (weekday, number)),
      needs: Equipment.all.filter(_ => rng.chance(@demand)),
      save_number: number,
    })
  }

  db
}

// Makes a change, which must take less than the five seconds that anyone may be kept waiting.
fn promptly(db: State, change: concurrent fn(edit State)) -> State {
  tasks.isolated(limits: tasks.Limits { cpu: :total(5s) }, () => {
    var changed = copy db
    change(edit changed)
    changed
  })
}

test "whatever the teams and the needs, no change that usual days make holds up the office" {
  set_time_limit(3m)
  crowd = each(
    Crowd { teams: 1 },
    Crowd { teams: 2 },
    Crowd { teams: 8 },
    Crowd { teams: 24 },
    Crowd { teams: 192 },
    Crowd { teams: 4, headcount: 800 },
    Crowd { teams: 8, supply: 0.2, demand: 0.1 },
    Crowd { teams: 3, headcount: 500, supply: 0.5, demand: 0.4 },
  )

  tx = saved_state.fake_tx("0", monday.start_of_day())
  _ = promptly(crowd.waiting(), db => db.book_usual_days(tx))
  booked = promptly(crowd.waiting(), db => { _ = db.save_usual_days(tx, every_day, []) })
  expect booked.days_of("0", monday).size == 56 and not booked.is_awaited(tuesday)
  _ = promptly(booked, db => db.follow_up(tx, tuesday))
  _ = promptly(booked, db => { _ = db.save_usual_days(tx, [], []) })
}
