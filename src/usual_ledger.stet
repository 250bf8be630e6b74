// How usual days become bookings.
part of state

// Returns how many dates this has booked for the caller.
pub fn State.save_usual_days(
  edit self,
  tx: Tx,
  weekdays: [Weekday],
  needs: List<Equipment>,
) -> Int {
  claim every key: (Date, Text) {
    is_only_reseated(old self, self, key, @today(tx))
      or is_added_as_usual(old self, self, key, @today(tx))
      or (key.1 == tx.user_id and is_revised(old self, self, key, @today(tx)))
  }

  claim if (old self).shares_no_desk() { @shares_no_desk() }
  claim @usual_days.differs_only_at(old @usual_days, tx.user_id)
  claim @saved_usual_days(tx.user_id) is some(saved)
    and saved.needs == needs
    and every weekday: Weekday { saved.since.has(weekday) == weekdays.has(weekday) }

  today = @today(tx)
  @usual_saves += 1
  previous = @usual_days.get(tx.user_id)
  since = Map.of(weekdays, weekday => (weekday, previous?.since.get(weekday) else @usual_saves))
  usual = UsualDays { since, needs, save_number: @usual_saves }
  @usual_days.put(tx.user_id, usual)

  // Anyone who is ahead of the caller, and is still waiting for one of these, is booked first.
  wanted = @open_dates_after(today).filter(date => usual.includes(date))
  unbooked = wanted.filter(date => not @bookings.has((date, tx.user_id)))
  @serve_each(wanted.filter(date => @is_awaited(date)), today)
  @revise_days_of(tx.user_id, today)
  unbooked.count(date => @bookings.has((date, tx.user_id)))
}

// Other changes wait for a batch, and its dates share one search's effort.
const dates_per_batch = 8

// Tries the earliest open dates that anyone is waiting for. Nothing records how far this has got,
// so it does the same for a midnight, a restart, a reopened date or a new time zone. The job that
// calls it is in follow_ups.stet.
pub fn State.book_usual_days(edit self, tx: Tx) {
  claim only_adds_usual_days(old self, self, @today(tx))
  claim if (old self).shares_no_desk() { @shares_no_desk() }

  dates = @open_dates_after(@today(tx)).filter(date => @is_awaited(date))
  @serve_each(dates[..min(dates.size, dates_per_batch)], @today(tx))
}

// Puts everyone who was refused this date back in its line.
pub fn State.forget_refusals(edit self, date: Date) {
  claim identical(self, State { ..old self, refusals: @refusals })
  claim every key: (Date, Text) {
    if key.0 != date { identical(@refusals.row(key), (old @refusals).row(key)) }
  }

  for key in @refusals.all().under(date).keys() { @refusals.remove(key) }
}

// Their bookings that are marked as usual, from tomorrow on.
fn State.usual_dates_of(self, person_id: Text, today: Date) -> List<Date> {
  claim every date in result {
    date > today and @bookings.row((date, person_id))?.is_usual == true
  }

  @days_of(person_id, today)
    .filter(date => date > today and @bookings.get((date, person_id))?.is_usual == true)
}

// ## Days that are already booked

fn State.revise_days_of(edit self, person_id: Text, today: Date) {
  claim only_revises_days_of(old self, self, person_id, today)
  claim if (old self).shares_no_desk() { @shares_no_desk() }

  dates = @usual_dates_of(person_id, today)
  for date in dates { @revise(date, person_id, today, :brief(dates.size)) }
}

// Brings a usual booking into line with what its owner has now saved, if there's room.
fn State.revise(edit self, date: Date, person_id: Text, today: Date, search: Search) {
  proved require date > today and @bookings.row((date, person_id))?.is_usual != false
  claim only_revises_days_of(old self, self, person_id, today)
  claim if (old self).shares_no_desk() { @shares_no_desk() }

  key = (date, person_id)
  held = @bookings.get(key) else panic("that day is booked")
  usual = @usual_days.get(person_id) else panic("they've just been saved")
  @refusals.remove(key)
  if not usual.includes(date) {
    @bookings.remove(key)
    _ = @rearrange(date, today, search)  // Those who are left already have desks.
  } else if held.needs != usual.needs {
    @bookings.put(key, usual.booking(held.desk_id))
    if @rearrange(date, today, search) { return }
    reason =
      NoRoom(@desks.all().to_list(), usual.booking(held.desk_id), @bookings.count_under(date))
    @refusals.put(key, Refusal { reason, save_number: usual.save_number })
    @bookings.put(key, held)
  }
}

// ## Days that aren't

// A lower number goes first. It's none unless their usual days have yet to try this date.
fn State.place_in_line(self, date: Date, person_id: Text) -> Int? {
  key = (date, person_id)
  if @bookings.has(key) or @cancellations.has(key) { return none }
  usual = try @usual_days.get(person_id)
  if @refusals.get(key)?.save_number == usual.save_number { return none }
  usual.since.get(date.weekday())
}

// Those who are waiting for this date, in order, with their ids.
fn State.line_for(self, date: Date) -> List<(Text, UsualDays)> {
  claim every (id, usual) in result {
    identical(@usual_days.row(id), some(usual))
      and usual.since.has(date.weekday())
      and @bookings.row((date, id)) is none
      and @cancellations.row((date, id)) is none
  }

  waiting = @usual_days.all().to_list().filter(((id, _)) => @place_in_line(date, id) is not none)
  waiting.sorted_by(((id, _)) => @place_in_line(date, id) else panic("they're in the line"))
}

fn State.is_awaited(self, date: Date) -> Bool {
  @usual_days.all().keys().any(id => @place_in_line(date, id) is not none)
}

fn State.serve_each(edit self, dates: [Date], today: Date) {
  proved require every date in dates { date > today and @is_open_on(date) }
  claim only_adds_usual_days(old self, self, today)
  claim if (old self).shares_no_desk() { @shares_no_desk() }

  for date in dates { @serve(date, today, :brief(dates.size)) }
}

// Books or refuses everyone who is waiting for this date, and then arranges it once.
fn State.serve(edit self, date: Date, today: Date, search: Search) {
  proved require date > today and @is_open_on(date)
  claim only_adds_usual_days(old self, self, today)
  claim if (old self).shares_no_desk() { @shares_no_desk() }

  line = @line_for(date)
  wanted = line.map(((_, usual)) => usual.booking(no_desk_yet))
  answers = planner.admit(@desks.all().to_list(), @bookings.all().under(date).values(), wanted)
  for place, (person_id, usual) in line {
    invariant answers[..place].has(none) or identical(@bookings, old @bookings)
    invariant every other: (Date, Text) {
      identical(@bookings.row(other), (old @bookings).row(other)) or any done in 0..place {
        other == (date, line[done].0) and identical(@bookings.row(other), some(wanted[done]))
      }
    }

    key = (date, person_id)
    if answers[place] is some(reason) {
      @refusals.put(key, Refusal { reason, save_number: usual.save_number })
    } else {
      @refusals.remove(key)
      @bookings.insert(key, wanted[place])
    }
  }

  if answers.has(none) and not @rearrange(date, today, search) {
    panic("those who are admitted fit")
  }
}

fn UsualDays.booking(self, desk_id: Text) -> Booking {
  Booking { desk_id, needs: @needs, is_pinned: false, is_usual: true }
}
