// Which dates can be booked, going by the calendar and the holidays.
part of state

pub fn State.is_open_on(self, date: Date) -> Bool {
  @calendar.is_open_weekday(date) and not @holidays.has(date)
}

pub fn State.status(self, date: Date, today: Date) -> DayStatus {
  if date < today { return :past }
  if not @is_open_on(date) { return :closed }
  if time.days_between(today, date) > 7 * calendar.weeks_ahead { :too_early } else { :open }
}

// The dates that usual days may book.
pub fn State.open_dates_after(self, today: Date) -> List<Date> {
  claim every date in result { date > today and @is_open_on(date) }

  calendar.within_reach(today).filter(date => date > today and @is_open_on(date))
}
