// The only code that writes bookings. The mutations check first, and word the refusals.
part of state

import ./planner/planner

// Saves the caller's booking and rearranges the day around it. Unless it's pinned, its desk is only
// where they were before, and is "" if they're new. If this returns false there's no room, and the
// change has to fail.
pub fn State.book(edit self, tx: Tx, date: Date, take booking: Booking) -> Bool {
  @last_needs.put(tx.user_id, booking.needs)
  @bookings.put((date, tx.user_id), booking)
  @rearrange(date, @today(tx), planner.full_effort)
}

pub fn State.cancel(edit self, tx: Tx, date: Date) {
  @bookings.remove((date, tx.user_id))
  _ = @rearrange(date, @today(tx), planner.full_effort)  // Those who are left already have desks.
}

// Frees the days of someone whose account has been disabled.
pub fn State.release_days_of(edit self, tx: Tx, person_id: Str) {
  dates = @days_of(person_id, @today(tx))
  for date in dates { @bookings.remove((date, person_id)) }
  _ = @rearrange_each(dates, @today(tx))
}

// Seats someone with their new team.
pub fn State.rearrange_days_of(edit self, tx: Tx, person_id: Str) {
  _ = @rearrange_each(@days_of(person_id, @today(tx)), @today(tx))
}

// Follows a change to the desks. If that leaves someone with nowhere to sit, this returns the day,
// and the change has to fail.
pub fn State.rearrange_all_days(edit self, tx: Tx) -> Date? {
  var dates = List<Date>()
  for (date, _) in @bookings.all().from(@today(tx)).keys() {
    if dates.last() != date { dates.push(date) }
  }

  @rearrange_each(dates, @today(tx))
}

// Stops at the first day on which not everyone can be seated, and returns it.
fn State.rearrange_each(edit self, dates: [Date], today: Date) -> Date? {
  for date in dates {
    if not @rearrange(date, today, planner.full_effort / dates.size) { return date }
  }

  none
}

fn State.days_of(self, person_id: Str, first_day: Date) -> List<Date> {
  keys = @bookings.all_by(it => it.person).under(person_id).from((person_id, first_day)).keys()
  keys.map(key => key.0)
}

pub fn State.today(self, tx: Tx) -> Date { @calendar.today(tx.now) }

// Returns false, and changes nothing, if not everyone can be seated.
fn State.rearrange(edit self, date: Date, today: Date, effort: Int) -> Bool {
  desks = @desks.all().to_list()
  rows = @bookings.all().under(date).to_list()
  bookings = rows.map(((_, booking)) => booking)
  team_ids = rows.map((((_, person_id), _)) => @employees.get(person_id)?.team_id)
  seats = planner.arrange(desks, bookings, team_ids, is_today: date == today, effort: effort)
    else return false
  for person, (key, booking) in rows {
    (desk_id, _) = desks[seats[person]]
    if desk_id != booking.desk_id { @bookings.put(key, Booking { ..booking, desk_id }) }
  }

  true
}
