// The office's time zone and open days, which a manager sets.
import calls { Edit }
import time
import tzdata
import server/backend { Now, Staff, Tx, User }
import ./calendar { Calendar, Weekday }
import ./state { State }

pub data Settings { time_zone: Text, open_days: List<Weekday> }

fn Settings.new(saved: Calendar) -> Settings {
  Settings { time_zone: saved.time_zone, open_days: saved.open_days }
}

export query today(_: User, db: State, now: Now) -> time.Date { db.calendar.today(now) }
export query settings(_: Staff, db: State) -> Settings { Settings(db.calendar) }
export query time_zones(_: Staff) -> List<Text> { tzdata.names() }

export mutation update(
  staff: Staff,
  edit db: State,
  edit tx: Tx,
  change: Edit<Settings>,
) -> Settings {
  typed = change.over(Settings(db.calendar))
  if tzdata.load(typed.time_zone) is none {
    fail calls.invalid("Choose a time zone from the list.", field: "time_zone")
  }

  if typed.open_days.is_empty() { fail calls.invalid("Choose at least one open day.") }
  var open_days = List<Weekday>()
  for weekday in 1..=7 {
    if typed.open_days.has(weekday) { open_days.push(weekday) }
  }

  old_today = db.today(tx)
  db.calendar = Calendar { time_zone: typed.time_zone, open_days }
  (from, until) = (min(old_today, db.today(tx)), max(old_today, db.today(tx)))

  // Someone would lose the rest of their day, or get back one whose desk may have gone since.
  if db.has_bookings(staff, from, until) {
    fail calls.invalid(
      "It's a different date there right now, which would upset a day that has bookings. Try again at another time of day.",
      field: "time_zone",
    )
  }

  // A holiday that's reopened could be removed, though its day has passed.
  if db.holidays.all().keys().any(date => from <= date < until) {
    fail calls.invalid(
      "It's a different date there right now, which would end or reopen a holiday. Try again at another time of day.",
      field: "time_zone",
    )
  }

  Settings(db.calendar)
}
