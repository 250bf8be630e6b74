// One day's seating, as the page draws it.
import time { Date }
import unicode
import server/backend { Now, User }
import ../share/equipment { Equipment }
import ./account
import ./bookings { Choice }
import ./calendar { DayStatus }
import ./state { Attendance, State }
import ./teams { Team }

pub data Seat {
  key person_id: Text,
  name: Text,
  team: Team?,
  desk_id: Text,
  is_pinned: Bool,
  is_mine: Bool,
}

pub data Day {
  date: Date,
  is_today: Bool,
  status: DayStatus,
  holiday_name: Text?,
  previous_date: Date?,  // These two skip a closed weekday, but stop on a holiday.
  next_date: Date?,
  seats: List<Seat>,  // by name
  my_choice: Choice?,
  my_last_needs: List<Equipment>,
}

export query seating(user: User, db: State, now: Now, date: Date) -> Day {
  today = db.calendar.today(now)
  seats = db.attendance(user, date).map(attendance => Seat(db, user, attendance))
  Day {
    date,
    is_today: date == today,
    status: db.status(date, today),
    holiday_name: db.holidays.get(date),
    previous_date: db.calendar.nearest_on_open_weekday(date, step: -1),
    next_date: db.calendar.nearest_on_open_weekday(date, step: 1),
    seats: seats.sorted_by(seat => unicode.name_key(seat.name)),
    my_choice: db.own_booking(user, date).map(booking => Choice(booking)),
    my_last_needs: db.own_last_needs(user),
  }
}

fn Seat.new(db: State, user: User, attendance: Attendance) -> Seat {
  Attendance { person_id, desk_id, is_pinned } = attendance
  Seat {
    person_id,
    name: account.name_of(db, person_id),
    team: teams.team_of(db, person_id),
    desk_id,
    is_pinned,
    is_mine: person_id == user.id,
  }
}
