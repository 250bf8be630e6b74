// Only this and usual_ledger.stet write bookings. The mutations check first, and word the refusals.
part of state

import ./planner/planner { Search }

// Saves the caller's booking and rearranges the day around it. Unless it's pinned, its desk is only
// where they were before, or else `no_desk_yet`. If this returns false there's no room, and the
// change has to fail.
pub fn State.book(edit self, tx: Tx, date: Date, take booking: Booking) -> Bool {
  claim keeps_choices_except(old self, self, date, tx.user_id)
  claim @saved_booking(date, tx.user_id) is some(saved)
    and is_same_choice(Booking { ..booking, is_usual: saved.is_usual }, saved)

  // A day that's booked or changed by hand isn't marked as usual.
  claim if @saved_booking(date, tx.user_id)?.is_usual == true {
    is_same_choice((old self).saved_booking(date, tx.user_id), @saved_booking(date, tx.user_id))
  }

  is_usual = @bookings.get((date, tx.user_id)) == Booking { ..booking, is_usual: true }
  @last_needs.put(tx.user_id, booking.needs)
  @bookings.put((date, tx.user_id), Booking { ..booking, is_usual })
  @rearrange(date, @today(tx), :ordinary)
}

pub fn State.cancel(edit self, tx: Tx, date: Date) {
  claim keeps_choices_except(old self, self, date, tx.user_id)
  claim @saved_booking(date, tx.user_id) is none

  @bookings.remove((date, tx.user_id))
  @cancellations.put((date, tx.user_id), ())
  _ = @rearrange(date, @today(tx), :ordinary)  // Those who are left already have desks.
}

// Frees the days of someone whose account has been disabled, and ends their usual days.
pub fn State.release_days_of(edit self, tx: Tx, person_id: Str) {
  claim frees_only_days_of(old self, self, person_id, @today(tx))
  claim every key: (Date, Text) {
    (key.1 == person_id and key.0 >= @today(tx))
      or is_only_reseated(old self, self, key, @today(tx))
  }

  claim @saved_usual_days(person_id) is none
  claim @usual_days.differs_only_at(old @usual_days, person_id)
  claim if (old self).shares_no_desk() { @shares_no_desk() }

  @usual_days.remove(person_id)
  dates = @days_of(person_id, @today(tx))
  for done, date in dates {
    invariant every key: (Date, Text) {
      is_freed = key.1 == person_id and dates[..done].has(key.0)
      identical(@bookings.row(key), if is_freed { none } else { (old @bookings).row(key) })
    }

    @bookings.remove((date, person_id))
  }

  _ = @rearrange_each(dates, @today(tx))
}

// Seats someone with their new team.
pub fn State.rearrange_days_of(edit self, tx: Tx, person_id: Str) {
  claim only_reseats(old self, self, @today(tx))
  claim if (old self).shares_no_desk() { @shares_no_desk() }

  _ = @rearrange_each(@days_of(person_id, @today(tx)), @today(tx))
}

// Follows a change to the desks. If that leaves someone with nowhere to sit, this returns the day,
// and the change has to fail.
pub fn State.rearrange_all_days(edit self, tx: Tx) -> Date? {
  claim only_reseats(old self, self, @today(tx))
  claim if (old self).shares_no_desk() { @shares_no_desk() }
  claim if result is none { @suits_everyone_from(@today(tx)) }

  @rearrange_each(@booked_days(@today(tx)), @today(tx))
}

fn State.booked_days(self, first_day: Date) -> List<Date> {
  claim every key: (Date, Text) {
    if key.0 >= first_day and @bookings.row(key) is not none { result.has(key.0) }
  }

  proof key_order.of_days(first_day)
  var dates = List<Date>()
  keys = @bookings.all().from(first_day).keys()
  for done, (date, _) in keys {
    invariant every earlier in 0..done { dates.has(keys[earlier].0) }

    if dates.last() != date { dates.push(date) }
  }

  dates
}

// Stops at the first day on which not everyone can be seated, and returns it.
fn State.rearrange_each(edit self, dates: [Date], today: Date) -> Date? {
  claim only_reseats(old self, self, today)
  claim if (old self).shares_no_desk() { @shares_no_desk() }
  claim if result is none {
    every date in dates { @suits_everyone(date) }
  }

  for date in dates {
    invariant if (old self).shares_no_desk() { @shares_no_desk() }

    if not @rearrange(date, today, :brief(dates.size)) { return date }
  }

  none
}

fn State.days_of(self, person_id: Str, first_day: Date) -> List<Date> {
  claim every date: Date {
    result.has(date) == (date >= first_day and @bookings.row((date, person_id)) is not none)
  }

  keys = @bookings.all_with_key(it => it.person, person_id).keys()
  prove every key in keys { key.1 == person_id and @bookings.row(key) is not none }
  keys.map(key => key.0).filter(date => date >= first_day)
}

pub fn State.today(self, tx: Tx) -> Date { @calendar.today(tx.now) }

// Returns false, and changes nothing, if not everyone can be seated. `search` is for a later date,
// since today only ever gets the same-day one.
fn State.rearrange(edit self, date: Date, today: Date, search: Search) -> Bool {
  claim only_reseats(old self, self, today)
  claim keeps_other_days(old self, self, date)
  claim if result { @suits_everyone(date) }
  claim if result { @shares_no_desk_on(date) } else { identical(@bookings, old @bookings) }

  if date < today { panic("a day that has passed isn't rearranged") }
  desks = @desks.all().to_list()
  rows = @bookings.all().under(date).to_list()
  bookings = rows.map(((_, booking)) => booking)
  team_ids = rows.map((((_, person_id), _)) => @employees.get(person_id)?.team_id)
  allowed = if date == today { Search.same_day } else { search }
  seats = planner.arrange(desks, bookings, team_ids, allowed) else return false

  for person, (key, booking) in rows {
    invariant only_reseats(old self, self, today)
    invariant keeps_other_days(old self, self, date)
    invariant every done in 0..person {
      @bookings.row(rows[done].0) is some(saved)
        and @has_suitable_desk(saved)
        and saved.desk_id == desks[seats[done]].0
    }

    (desk_id, _) = desks[seats[person]]

    // Without this, the prover searches for over a minute.
    prove identical((old @bookings).row(key), some(booking))
      and key.0 == date
      and identical(bookings[person], booking)
      and identical(@desks.row(desk_id), some(desks[seats[person]].1))
      and (not booking.is_pinned or desk_id == booking.desk_id)
      and @has_suitable_desk(Booking { ..booking, desk_id })

    if @bookings.get(key)?.desk_id != desk_id { @bookings.put(key, Booking { ..booking, desk_id }) }
  }

  // The planner kept positions apart. Each desk has its own id, and `rows` left nobody out.
  prove every one in 0..desks.size {
    every other in 0..desks.size { one == other or desks[one].0 != desks[other].0 }
  }

  prove every one in 0..rows.size {
    every other in 0..rows.size { one == other or desks[seats[one]].0 != desks[seats[other]].0 }
  }

  prove every id: Text {
    if @bookings.row((date, id)) is not none {
      any at in 0..rows.size { rows[at].0 == (date, id) }
    }
  }

  @note_search(date, search, headcount: rows.size)
  true
}
