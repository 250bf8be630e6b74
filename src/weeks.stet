// A week at a glance: which of your teammates are in on each day, and whether you are.
import time { Date }
import server/backend { Now, User }
import ../share/equipment { Equipment }
import ./bookings { MyBooking }
import ./calendar { DayStatus }
import ./state { State }
import ./teams { Colleague, Team }

pub data DaySummary {
  key date: Date,
  status: DayStatus,
  holiday_name: Text?,
  teammates_in: List<Colleague>,
  people_in: Int,
  mine: MyBooking?,
  my_refusal: Text?,  // Why the user's usual days couldn't book it.
}

pub data Week {
  monday: Date,
  today: Date,
  team: Team?,
  teammates: List<Colleague>,  // This leaves out the user.
  desk_count: Int,
  days: List<DaySummary>,  // A closed weekday needs a holiday, bookings or a refusal to be listed.
  my_last_needs: List<Equipment>,
}

// Gives the week that includes `date`, or else `default_date`.
export query overview(user: User, db: State, now: Now, date: Date?) -> Week {
  today = db.calendar.today(now)
  monday = (date else default_date(db, user, today)).monday()
  teammates = teammates_of(db, user)
  var days = List<DaySummary>()
  for offset in 0..7 {
    day = summarize(db, user, teammates, monday.plus_days(offset) else continue, today)
    has_news = day.holiday_name is not none or day.people_in > 0 or day.my_refusal is not none
    if db.calendar.is_open_weekday(day.date) or has_news { days.push(day) }
  }

  Week {
    monday,
    today,
    team: teams.team_of(db, user.id),
    teammates,
    desk_count: db.visible_desks(user).size,
    days,
    my_last_needs: db.own_last_needs(user),
  }
}

// This is today, unless the user isn't booked and its weekday is closed. It may be a holiday.
fn default_date(db: State, user: User, today: Date) -> Date {
  if db.calendar.is_open_weekday(today) or db.own_booking(user, today) is not none { return today }
  db.calendar.nearest_on_open_weekday(today, step: 1) else today
}

fn teammates_of(db: State, user: User) -> List<Colleague> {
  team = teams.team_of(db, user.id) else return []
  teams.everyone(db, user).filter(person => person.team_id == team.id and person.id != user.id)
}

fn summarize(db: State, user: User, teammates: [Colleague], date: Date, today: Date) -> DaySummary {
  present = Set.of(db.attendance(user, date).map(it => it.person_id))
  DaySummary {
    date,
    status: db.status(date, today),
    holiday_name: db.holidays.get(date),
    teammates_in: teammates.filter(teammate => present.has(teammate.id)),
    people_in: present.size,
    mine: db.own_booking(user, date).map(booking => MyBooking(db, user, date, booking)),
    my_refusal: if db.own_miss(user, date) is some(:refused(why)) { why.message } else { none },
  }
}
