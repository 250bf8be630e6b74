// Saving usual days on the largest floor, while everyone else is waiting for the same dates. A
// scene counts a request's steps against its CPU limit.
import server/scenarios
import ../share/grid
import ./bookings
import ./calendar { Weekday }
import ./desks
import ./main { play }
import ./usual_days { Outcome }
import ./helpers/accounts { signed_in }
import ./helpers/dates { monday }
import ./helpers/hiring { hire }
import ./helpers/requests { adding_holiday, booking, removing_holiday, save_usual, set_calendar }

test "a save just after weekdays reopen is accepted, and whoever was waiting goes first"
    with scenarios {
  set_time_limit(5m)
  play(() => {
    (headcount, team_count, last_weekday) = each((384, 2, 5), (384, 4, 7), (385, 2, 5))
    roster: List<(Text, Text)> =
      List.filled_by(headcount, number => ("p{number}", "Team {number % team_count}"))
    people = hire(roster).map(person => person.client)
    admin = signed_in("admin")
    for square in whole_grid().squares() { _ = admin.send(Server.desks.add(square, [])) }

    // To keep the test short, these saves have nothing to book.
    sundays = calendar.within_reach(monday).filter(date => date.weekday() == 7)
    for date in sundays { admin.send(adding_holiday(date)) }
    weekdays = [Weekday(1), 2, 3, 4, 5, 6, 7][..last_weekday].list()
    set_calendar([7])
    for person in people[..headcount - 1] { _ = save_usual(person, weekdays) }
    for date in sundays { admin.send(removing_holiday(date)) }
    set_calendar(weekdays)

    dates = 8 * weekdays.size
    expect save_usual(people[headcount - 1], weekdays)
      == if headcount == 384 {
        Outcome { booked: dates }
      } else {
        Outcome { booked: 0, missed: dates }
      }

    for person in people[..384] { expect person.send(Server.bookings.upcoming()).size == dates }
    people[0].send(booking(monday))
  })
}

fn whole_grid() -> grid.Area {
  grid.with_room_to_grow([grid.Square { column: grid.max_columns, row: grid.max_rows }])
}
