// A change to many dates can only search each one briefly, since other changes wait for it. So each
// is followed up with a thorough search, in a change of its own.
part of state

// These are a second apart, so that other changes get their turn between them. Any that are still
// to come get a new time, in case the clock has been set back.
pub fn State.schedule_follow_ups(edit self, tx: Tx) {
  claim identical(self, State { ..old self, follow_ups: @follow_ups })

  today = @today(tx)
  var due = tx.now
  for date in calendar.within_reach(today) {
    is_done = @follow_ups.get(date) == FollowUp { due: none }
    if date <= today or is_done or @bookings.count_under(date) == 0 { continue }
    due += 1s
    @follow_ups.put(date, FollowUp { due })
  }
}

pub fn State.follow_up(edit self, tx: Tx, date: Date) {
  claim only_reseats(old self, self, @today(tx))
  claim if (old self).shares_no_desk() { @shares_no_desk() }

  // Nobody is moved on the day itself, however late this runs.
  claim every key: (Date, Text) {
    if key.0 <= @today(tx) { identical(@bookings.row(key), (old @bookings).row(key)) }
  }

  if date > @today(tx) { _ = @rearrange(date, @today(tx), :thorough) }  // They all have desks.
  @follow_ups.put(date, FollowUp { due: none })
}
