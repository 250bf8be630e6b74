// The dates on which a manager has closed the office.
import calls { Seen }
import time { Date }
import server/backend { Now, Staff, Tx }
import ./calendar
import ./state { State }

const max_days_ahead = 730

pub type HolidayName = state.HolidayName

pub data Holiday { key date: Date, name: HolidayName }

export query upcoming(_: Staff, db: State, now: Now) -> List<Holiday> {
  rows = db.holidays.all().from(db.calendar.today(now)).to_list()
  rows.map(((date, name)) => Holiday { date, name })
}

export mutation add(staff: Staff, edit db: State, edit tx: Tx, date: Date, name: HolidayName) {
  claim if succeeds { db.holidays.row(date) == name }
  claim db.holidays.differs_only_at(old db.holidays, date)

  today = db.today(tx)
  if date < today {
    fail calls.invalid("That day has already passed.", field: "date")
  }

  if time.days_between(today, date) > max_days_ahead {
    fail calls.invalid("A holiday can be up to {max_days_ahead} days ahead.", field: "date")
  }

  if db.holidays.has(date) {
    fail calls.invalid("That day is already a holiday.", field: "date")
  }

  // The office is empty on a holiday, and not even a manager can take away a confirmed day.
  booked = db.headcount(staff, date)
  if booked > 0 {
    fail calls.invalid(
      "{booked.with_noun("person has", "people have")} booked {calendar.in_words(date)}. Ask them to cancel it first.",
      field: "date",
    )
  }

  db.holidays.insert(date, name)
  db.forget_refusals(date)  // If the holiday is removed, usual days try the date afresh.
}

export mutation remove(_: Staff, edit db: State, edit tx: Tx, seen: Seen<Holiday>) {
  claim if succeeds { db.holidays.row(seen.value.date) is none }
  claim db.holidays.differs_only_at(old db.holidays, seen.value.date)

  date = seen.value.date
  name = db.holidays.get(date) else return
  if date < db.today(tx) { fail calls.invalid("That holiday has already passed.") }
  seen.check_unchanged(Holiday { date, name })
  db.holidays.remove(date)
}
