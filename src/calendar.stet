// The office's date, and its open weekdays. A date is only open if it isn't a holiday either, which
// open_dates.stet takes into account.
import time { Date }
import tzdata

pub const weeks_ahead = 8

// Monday is 1.
pub type Weekday = Int where 1 <= it <= 7

pub data Calendar { time_zone: Text = "UTC", open_days: List<Weekday> = [1, 2, 3, 4, 5] }

pub type DayStatus = past | open | closed | too_early

pub fn Calendar.today(self, now: Moment) -> Date {
  // A zone is checked when it's chosen, so UTC is only used if a later tzdata drops its name.
  tzdata.load(@time_zone)?.to_local(now).date else time.date(now)
}

pub fn Calendar.is_open_weekday(self, date: Date) -> Bool {
  @open_days.any(day => day == date.weekday())
}

// The nearest other date on an open weekday, which may be a holiday. This looks forward if `step`
// is 1, and back if it's -1.
pub fn Calendar.nearest_on_open_weekday(self, date: Date, step: Int) -> Date? {
  for distance in 1..=7 {
    other = try date.plus_days(distance * step)
    if @is_open_weekday(other) { return other }
  }

  none
}

// From today to the last day that can be booked, whether or not they're open.
pub fn within_reach(today: Date) -> List<Date> {
  today.through(today.plus_days(7 * weeks_ahead) else panic("it isn't yet the year 9999"))
}

// Gives "March 2", for a refusal's message.
pub fn in_words(date: Date) -> Text { "{time.month_names[date.month - 1]} {date.day}" }
