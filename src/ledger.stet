// The only code that writes bookings. The mutations check first, and word the refusals.
part of state

import ./planner/planner

// Saves the caller's booking and rearranges the day around it. Unless it's pinned, its desk is only
// where they were before, and is "" if they're new. If this returns false there's no room, and the
// change has to fail.
pub fn State.book(edit self, tx: Tx, date: Date, take booking: Booking) -> Bool {
  @last_needs.put(tx.user_id, booking.needs)
  @bookings.put((date, tx.user_id), booking)
  @rearrange(date, @today(tx))
}

pub fn State.cancel(edit self, tx: Tx, date: Date) {
  @bookings.remove((date, tx.user_id))
  _ = @rearrange(date, @today(tx))  // Those who are left already have desks.
}

pub fn State.today(self, tx: Tx) -> Date { @calendar.today(tx.now) }

// Returns false, and changes nothing, if not everyone can be seated.
fn State.rearrange(edit self, date: Date, today: Date) -> Bool {
  desks = @desks.all().to_list()
  rows = @bookings.all().under(date).to_list()
  bookings = rows.map(((_, booking)) => booking)
  team_ids = rows.map((((_, person_id), _)) => @employees.get(person_id)?.team_id)
  seats = planner.arrange(desks, bookings, team_ids, is_today: date == today) else return false
  for person, (key, booking) in rows {
    (desk_id, _) = desks[seats[person]]
    if desk_id != booking.desk_id { @bookings.put(key, Booking { ..booking, desk_id }) }
  }

  true
}
