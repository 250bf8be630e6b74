// How usual days become bookings.
part of state

// Returns how many dates this has booked for the caller.
pub fn State.save_usual_days(
  edit self,
  tx: Tx,
  weekdays: [Weekday],
  needs: List<Equipment>,
) -> Int {
  today = @today(tx)
  @usual_saves += 1
  previous = @usual_days.get(tx.user_id)
  since = Map.of(weekdays, weekday => (weekday, previous?.since.get(weekday) else @usual_saves))
  usual = UsualDays { since, needs, save_number: @usual_saves }
  @usual_days.put(tx.user_id, usual)

  // Anyone who is ahead of the caller, and is still waiting for one of these, is booked first.
  wanted = @calendar.open_dates_after(today).filter(date => usual.includes(date))
  unbooked = wanted.filter(date => not @bookings.has((date, tx.user_id)))
  @serve_each(wanted.filter(date => @is_awaited(date)), today)
  @revise_each(@usual_dates_of(tx.user_id, today), tx.user_id, today)
  unbooked.count(date => @bookings.has((date, tx.user_id)))
}

// Other changes wait for a batch, and its dates share one search's effort.
const dates_per_batch = 8

// Tries the earliest open dates that anyone is waiting for. Nothing records how far this has got,
// so it does the same for a midnight, a restart, a reopened weekday or a new time zone.
pub fn State.book_usual_days(edit self, tx: Tx) {
  dates = @calendar.open_dates_after(@today(tx)).filter(date => @is_awaited(date))
  @serve_each(dates[..min(dates.size, dates_per_batch)], @today(tx))
}

// Their bookings that are marked as usual, from tomorrow on.
fn State.usual_dates_of(self, person_id: Text, today: Date) -> List<Date> {
  @days_of(person_id, today)
    .filter(date => date > today and @bookings.get((date, person_id))?.is_usual == true)
}

// ## Days that are already booked

fn State.revise_each(edit self, dates: [Date], person_id: Text, today: Date) {
  for date in dates {
    @revise(date, person_id, today, planner.full_effort / dates.size)
  }
}

// Brings a usual booking into line with what its owner has now saved, if there's room.
fn State.revise(edit self, date: Date, person_id: Text, today: Date, effort: Int) {
  key = (date, person_id)
  held = @bookings.get(key) else panic("that day is booked")
  usual = @usual_days.get(person_id) else panic("they've just been saved")
  @refusals.remove(key)
  if not usual.includes(date) {
    @bookings.remove(key)
    _ = @rearrange(date, today, effort)  // Those who are left already have desks.
  } else if held.needs != usual.needs {
    @bookings.put(key, usual.booking(held.desk_id))
    if @rearrange(date, today, effort) { return }
    reason =
      NoRoom(@desks.all().to_list(), usual.booking(held.desk_id), @bookings.count_under(date))
    @refusals.put(key, Refusal { reason, save_number: usual.save_number })
    @bookings.put(key, held)
  }
}

// ## Days that aren't

// A lower number goes first. It's none unless their usual days have yet to try this date.
fn State.place_in_line(self, date: Date, person_id: Text) -> Int? {
  key = (date, person_id)
  if @bookings.has(key) or @cancellations.has(key) { return none }
  usual = try @usual_days.get(person_id)
  if @refusals.get(key)?.save_number == usual.save_number { return none }
  usual.since.get(date.weekday())
}

// Those who are waiting for this date, in order, with their ids.
fn State.line_for(self, date: Date) -> List<(Text, UsualDays)> {
  waiting = @usual_days.all().to_list().filter(((id, _)) => @place_in_line(date, id) is not none)
  waiting.sorted_by(((id, _)) => @place_in_line(date, id) else panic("they're in the line"))
}

fn State.is_awaited(self, date: Date) -> Bool {
  @usual_days.all().keys().any(id => @place_in_line(date, id) is not none)
}

fn State.serve_each(edit self, dates: [Date], today: Date) {
  for date in dates { @serve(date, today, planner.full_effort / dates.size) }
}

// Books or refuses everyone who is waiting for this date, and then arranges it once.
fn State.serve(edit self, date: Date, today: Date, effort: Int) {
  line = @line_for(date)
  wanted = line.map(((_, usual)) => usual.booking(desk_id: ""))
  answers = planner.admit(@desks.all().to_list(), @bookings.all().under(date).values(), wanted)
  for place, (person_id, usual) in line {
    key = (date, person_id)
    if answers[place] is some(reason) {
      @refusals.put(key, Refusal { reason, save_number: usual.save_number })
    } else {
      @refusals.remove(key)
      @bookings.insert(key, wanted[place])
    }
  }

  if answers.has(none) and not @rearrange(date, today, effort) {
    panic("those who are admitted fit")
  }
}

fn UsualDays.booking(self, desk_id: Text) -> Booking {
  Booking { desk_id, needs: @needs, is_pinned: false, is_usual: true }
}
