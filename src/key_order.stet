// The store sorts a date by its day number, and the prover doesn't work out for itself that this is
// the calendar's order. These lemmas tell it which rows a walk from some day takes.
import time { Date }
import server/store { Prefix }

// For the bookings, whose keys are a day and a person.
pub proof fn of_days(first_day: Date) {
  claim every key: (Date, Text) { is_before_day(key, first_day) == (key.0 < first_day) }

  prove every key: (Date, Text) { is_before_day(key, first_day) == (key.0 < first_day) } by {
    of_one_day(key, first_day)
  }
}

// For their index by desk and day.
pub proof fn of_desk_days(desk_id: Str, first_day: Date) {
  claim every date: Date {
    is_before_desk_day(desk_id, date, first_day) == (date < first_day)
  }

  prove every date: Date {
    is_before_desk_day(desk_id, date, first_day) == (date < first_day)
  } by {
    of_one_desk_day(desk_id, date, first_day)
  }
}

spec fn is_before_day(key: (Date, Text), first_day: Date) -> Bool {
  start: Prefix<(Date, Text)> = first_day
  start.follows(key)
}

spec fn is_before_desk_day(desk_id: Text, date: Date, first_day: Date) -> Bool {
  start: Prefix<(Text, Date)> = (desk_id, first_day)
  start.follows((desk_id, date))
}

proof fn of_one_day(key: (Date, Text), first_day: Date) {
  claim is_before_day(key, first_day) == (key.0 < first_day)

  of_numbers(key.0, first_day)
}

proof fn of_one_desk_day(desk_id: Str, date: Date, first_day: Date) {
  claim is_before_desk_day(desk_id, date, first_day) == (date < first_day)

  of_numbers(date, first_day)
}

proof fn of_numbers(a: Date, b: Date) {
  claim (a < b) == (a.stand_in() < b.stand_in())

  time.epoch_day_is_monotonic(a, b)
}
