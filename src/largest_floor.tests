// Saving usual days on the largest floor, while everyone else is waiting for the same dates. A
// scene counts a request's steps against its CPU limit.
import server/scenarios
import ../share/grid
import ./bookings
import ./calendar { Weekday }
import ./desks
import ./main { play }
import ./teams
import ./usual_days { Outcome }
import ./helpers/accounts { invited_with_id, signed_in }
import ./helpers/dates { monday }
import ./helpers/requests { adding_holiday, booking, removing_holiday, save_usual, set_calendar }

test "a save just after weekdays reopen is accepted, and whoever was waiting goes first"
    with scenarios {
  set_time_limit(5m)
  play(() => {
    (headcount, team_count, last_weekday) = each((384, 2, 5), (384, 4, 7), (385, 2, 5))
    hired = List.filled_by(headcount, number => invited_with_id("p{number}"))
    admin = signed_in("admin")
    for square in whole_grid().squares() { _ = admin.send(Server.desks.add(square, [])) }
    team_ids = List.filled_by(team_count, team => admin.send(Server.teams.add("Team {team}")))
    for number, (_, id) in hired {
      admin.send(Server.teams.add_member(team_ids[number % team_count], id))
    }

    // To keep the test short, these saves have nothing to book.
    sundays = calendar.within_reach(monday).filter(date => date.weekday() == 7)
    for date in sundays { admin.send(adding_holiday(date)) }
    weekdays = [Weekday(1), 2, 3, 4, 5, 6, 7][..last_weekday].list()
    set_calendar([7])
    for (person, _) in hired[..headcount - 1] { _ = save_usual(person, weekdays) }
    for date in sundays { admin.send(removing_holiday(date)) }
    set_calendar(weekdays)

    dates = 8 * weekdays.size
    expect save_usual(hired[headcount - 1].0, weekdays)
      == if headcount == 384 {
        Outcome { booked: dates }
      } else {
        Outcome { booked: 0, missed: dates }
      }

    for (person, _) in hired[..384] { expect person.send(Server.bookings.upcoming()).size == dates }
    hired[0].0.send(booking(monday))
  })
}

fn whole_grid() -> grid.Area {
  grid.with_room_to_grow([grid.Square { column: grid.max_columns, row: grid.max_rows }])
}
