// The rules in NOTES.md, under the same numbers. They run after every change, whichever mutation or
// job made it, and nothing is saved if one is broken. A `proved require` has `stet prove` show that
// none of those can break its rule.
part of state

pub State is saved_state.Stored {
  keeps_members = true
  keeps_jobs = true
  staff_role = Role.staff.rank()  // The lowest rank for an export that takes `Staff`.

  fn rules(before: State, after: State, edit tx: Tx) {
    // A new table won't compile until it's listed here. Give it a rule too. The refusals and the
    // count of saves have none, since they only decide who is tried, and in what order. Nor do the
    // follow-ups, which only decide when a date is searched.
    State {
      calendar: _,
      holidays: _,
      employees: _,
      teams: _,
      desks: _,
      bookings: _,
      last_needs: _,
      usual_days: _,
      refusals: _,
      cancellations: _,
      usual_saves: _,
      follow_ups: _,
    } = after

    (today, new_today) = (before.calendar.today(tx.now), after.calendar.today(tx.now))
    check_confirmed_days(before, after, edit tx)
    check_pins(before, after, edit tx, today)
    check_equipment(before, after, edit tx, today)
    check_own_choices(before, after, edit tx)
    check_just_what_was_asked(before, after, edit tx, today)
    check_usual_days(before, after, edit tx, today)
    check_past(before, after, edit tx, today, new_today)
    check_holidays(before, after, edit tx)
    check_office(before, after, edit tx)

    // Rules 3, 4 and 11 are true of a new office, and these prove that they stay true. Only the
    // tests that break a rule on purpose skip them.
    if not tx.skips_proof {
      proved require if before.suits_everyone_from(today) { after.suits_everyone_from(new_today) }
      proved require if before.shares_no_desk() { after.shares_no_desk() }
      proved require if before.is_empty_on_holidays() { after.is_empty_on_holidays() }
    }
  }

  fn invariants(before: State, after: State, edit checks: saved_state.Checks) {
    State { employees, teams, .. } = after
    team_exists = employees.all_new_values(
      before.employees,
      employee => employee.team_id,
      team_id => if team_id is some(id) { teams.has(id) } else { true },
    )
    nobody_left_in_it = teams.all_changes(before.teams, (id, _, team) => {
      team is not none or employees.all().values().all(employee => employee.team_id != id)
    })

    kept_teams = checks.keeps_rule("everyone's team exists", team_exists and nobody_left_in_it)
    proved require kept_teams
  }
}

// ## 1. Confirmed days

fn check_confirmed_days(before: State, after: State, edit tx: Tx) {
  kept_days = tx.keeps_rule(
    "nobody loses a confirmed day",
    keeps_days(before, after, tx.user_id, is_by_manager(tx)),
  )
  proved require kept_days
}

fn keeps_days(before: State, after: State, caller: Str, is_manager: Bool) -> Bool {
  after.bookings.all_changes(before.bookings, ((_, owner), _, current) => {
    current is not none
      or owner == caller
      or (is_manager and after.employees.get(owner)?.has_left == true)
  })
}

// ## 2. Pins

fn check_pins(before: State, after: State, edit tx: Tx, today: Date) {
  kept_pins =
    tx.keeps_rule("nobody is moved from a pinned desk", keeps_pins(before, after, tx.user_id))
  proved require kept_pins

  // This is proved of any office that keeps rule 3.
  kept_squares = keeps_pinned_desks(before, after, today)
  tx.guard_rule("a pinned desk stays where it is", kept_squares)
  if not tx.skips_proof {
    proved require if before.suits_everyone_from(today) { kept_squares }
  }
}

fn keeps_pins(before: State, after: State, caller: Str) -> Bool {
  after.bookings.all_changes(before.bookings, ((_, owner), previous, current) => {
    (some(chosen), some(booking)) = (previous, current) else return true
    owner == caller or not chosen.is_pinned or booking.desk_id == chosen.desk_id
  })
}

fn keeps_pinned_desks(before: State, after: State, today: Date) -> Bool {
  after.desks.all_changes(before.desks, (id, previous, current) => {
    previous?.square == current?.square
      or after.bookings_at(id, today).all(((_, booking)) => not booking.is_pinned)
  })
}

// ## 3. Equipment

fn check_equipment(before: State, after: State, edit tx: Tx, today: Date) {
  kept_needs =
    tx.keeps_rule("a desk that's given has what's needed", gives_suitable_desks(before, after))
  proved require kept_needs

  // This is proved of any office that has kept this rule so far.
  kept_equipment = keeps_desks_suitable(before, after, today)
  tx.guard_rule("a booked desk keeps what's needed", kept_equipment)
  if not tx.skips_proof {
    proved require if before.suits_everyone_from(today) { kept_equipment }
  }
}

fn gives_suitable_desks(before: State, after: State) -> Bool {
  after.bookings.all_changes(before.bookings, (_, _, current) => {
    booking = current else return true
    after.has_suitable_desk(booking)
  })
}

fn keeps_desks_suitable(before: State, after: State, today: Date) -> Bool {
  after.desks.all_changes(before.desks, (id, _, _) => {
    after.bookings_at(id, today).all(((_, booking)) => after.has_suitable_desk(booking))
  })
}

// ## 4. One desk each

// A booking's key is its day and its owner, and `BookingIndexes` refuses a second one for a desk.

// ## 5. Your own choices

fn check_own_choices(before: State, after: State, edit tx: Tx) {
  kept_choices =
    tx.keeps_rule("people make only their own choices", keeps_choices(before, after, tx.user_id))
  proved require kept_choices

  only_own_usual_days = keeps_usual_days(before, after, tx.user_id, is_by_manager(tx))
  kept_usual_days = tx.keeps_rule("only you choose your usual days", only_own_usual_days)
  proved require kept_usual_days

  only_own_ticks = after.last_needs.all_changes(before.last_needs, (id, _, _) => id == tx.user_id)
  kept_ticks = tx.keeps_rule("only your own ticks are remembered for you", only_own_ticks)
  proved require kept_ticks
}

// Another person's change can alter nothing in a booking but its desk. It can only add a usual one,
// which `books_as_saved` holds to what its owner asked for.
fn keeps_choices(before: State, after: State, caller: Str) -> Bool {
  after.bookings.all_changes(before.bookings, ((_, owner), previous, current) => {
    booking = current else return true
    if owner == caller { return true }
    chosen = previous else return booking.is_usual
    chosen.needs == booking.needs
      and chosen.is_pinned == booking.is_pinned
      and chosen.is_usual == booking.is_usual
  })
}

fn keeps_usual_days(before: State, after: State, caller: Str, is_manager: Bool) -> Bool {
  after.usual_days.all_changes(before.usual_days, (owner, _, current) => {
    owner == caller
      or (current is none and is_manager and after.employees.get(owner)?.has_left == true)
  })
}

// ## 6. Just what you asked for

// A rule can't see the request, so the claims in bookings.stet and usual_days.stet say the rest.
fn check_just_what_was_asked(before: State, after: State, edit tx: Tx, today: Date) {
  only_one_own_day = changes_one_own_day(before, after, tx.user_id, today)
  kept_own_days = tx.keeps_rule("a change to your own day changes nothing else", only_one_own_day)
  proved require kept_own_days
}

// The rules about days, choices and pins let off the caller, since a rule can't see what they asked
// for. This one narrows that to a single day, or to what their usual days ask for, in a change that
// leaves the office alone. So booking one day can't upset another, and a manager's change to the
// office can't upset their own.
fn changes_one_own_day(before: State, after: State, caller: Str, today: Date) -> Bool {
  after.bookings.all_changes(before.bookings, ((date, owner), previous, current) => {
    if owner != caller or is_same_choice(previous, current) { return true }
    is_by_usual_days = current?.is_usual else after.has_dropped((date, owner), previous, today)
    is_same_office(before, after) and (is_by_usual_days or changes_only_day(before, after, date))
  })
}

fn is_same_office(before: State, after: State) -> Bool {
  after.calendar == before.calendar
    and after.desks.all_changes(before.desks, (_, _, _) => false)
    and after.teams.all_changes(before.teams, (_, _, _) => false)
    and after.employees.all_changes(before.employees, (_, _, _) => false)
}

fn changes_only_day(before: State, after: State, date: Date) -> Bool {
  after.bookings.all_changes(before.bookings, ((changed, _), _, _) => changed == date)
}

// ## 7. Usual days

fn check_usual_days(before: State, after: State, edit tx: Tx, today: Date) {
  kept_to_saved =
    tx.keeps_rule("usual days book only what was saved", books_as_saved(before, after, today))
  proved require kept_to_saved

  cancellations_remain = keeps_cancellations(before, after, tx.user_id, today)
  kept_cancellations =
    tx.keeps_rule("a date that you cancel is never forgotten", cancellations_remain)
  proved require kept_cancellations
}

// This doesn't let off the caller. A usual booking never takes the place of one that was by hand.
fn books_as_saved(before: State, after: State, today: Date) -> Bool {
  after.bookings.all_changes(before.bookings, ((date, owner), previous, current) => {
    booking = current else return true
    if not booking.is_usual or is_same_choice(previous, current) { return true }
    usual = after.usual_days.get(owner) else return false
    may_take_date = match previous {
      some(held) => held.is_usual
      none => after.is_open_on(date) and not before.cancellations.has((date, owner))
    }

    may_take_date
      and date > today
      and usual.since.has(date.weekday())
      and booking.needs == usual.needs
      and not booking.is_pinned
  })
}

fn keeps_cancellations(before: State, after: State, caller: Str, today: Date) -> Bool {
  after.cancellations.all_changes(
    before.cancellations,
    ((_, owner), _, current) => owner == caller and current is not none,
  )
    and after.bookings.all_changes(before.bookings, (key, previous, current) => {
      key.1 != caller
        or current is not none
        or after.cancellations.has(key)
        or after.has_dropped(key, previous, today)
    })
}

// ## 8. The line

// `State.line_for` puts people in order. That's only tested, in usual_days.tests.

// ## 9. Today

// `State.rearrange` gives today only the same-day search, as same_day_seating.tests checks.
// `State.follow_up` claims to leave today alone.

// ## 10. The past

fn check_past(before: State, after: State, edit tx: Tx, today: Date, new_today: Date) {
  kept_past = tx.keeps_rule("a day that has passed never changes", keeps_past(before, after, today))
  proved require kept_past

  spared_bookings = tx.keeps_rule(
    "a new time zone doesn't end or reopen a booked day",
    zone_spares_bookings(after, today, new_today),
  )
  proved require spared_bookings

  spared_holidays = tx.keeps_rule(
    "a new time zone doesn't end or reopen a holiday",
    zone_spares_holidays(after, today, new_today),
  )
  proved require spared_holidays
}

fn keeps_past(before: State, after: State, today: Date) -> Bool {
  after.bookings.all_changes(before.bookings, ((date, _), _, _) => date >= today)
    and after.holidays.all_changes(before.holidays, (date, _, _) => date >= today)
}

// A day that's ended early is lost, though its row is still there.
fn zone_spares_bookings(after: State, today: Date, new_today: Date) -> Bool {
  today == new_today or not after.is_booked_between(min(today, new_today), max(today, new_today))
}

// Each holiday has passed just if it had before.
fn zone_spares_holidays(after: State, today: Date, new_today: Date) -> Bool {
  today == new_today
    or after.holidays.all().keys().all(date => (date < today) == (date < new_today))
}

// ## 11. Holidays

fn check_holidays(before: State, after: State, edit tx: Tx) {
  kept_empty = tx.keeps_rule("nobody is booked on a holiday", keeps_holidays_empty(before, after))
  proved require kept_empty

  changed_no_booking = tx.keeps_rule(
    "adding or removing a holiday changes no booking",
    holidays_change_no_booking(before, after),
  )
  proved require changed_no_booking
}

// Neither a booking nor a holiday can be added on a date that has the other.
fn keeps_holidays_empty(before: State, after: State) -> Bool {
  after.bookings.all_changes(before.bookings, ((date, _), previous, current) => {
    previous is not none or current is none or not after.holidays.has(date)
  })
    and after.holidays.all_changes(before.holidays, (date, _, current) => {
      current is none or after.bookings.count_under(date) == 0
    })
}

// This rules out even a move to another desk.
fn holidays_change_no_booking(before: State, after: State) -> Bool {
  after.holidays.all_changes(before.holidays, (_, _, _) => false)
    or after.bookings.all_changes(before.bookings, (_, _, _) => false)
}

// ## 12. The office

// `State.invariants` adds that everyone's team exists.
fn check_office(before: State, after: State, edit tx: Tx) {
  is_permitted = is_by_manager(tx) or keeps_office(before, after, tx.user_id)
  kept_office = tx.keeps_rule("only a manager changes the office", is_permitted)
  proved require kept_office
}

// People may give or change their own name, and nothing else.
fn keeps_office(before: State, after: State, caller: Str) -> Bool {
  after.calendar == before.calendar
    and after.holidays.all_changes(before.holidays, (_, _, _) => false)
    and after.desks.all_changes(before.desks, (_, _, _) => false)
    and after.teams.all_changes(before.teams, (_, _, _) => false)
    and after.employees.all_changes(before.employees, (id, previous, current) => {
      id == caller
        and current is some(employee)
        and employee.team_id == previous?.team_id
        and employee.has_left == (previous?.has_left else false)
    })
}

// ## 13. Desks

// `DeskIndexes` refuses a second desk with the same square or name.

// ## What several rules, or other code, use

fn is_by_manager(tx: Tx) -> Bool { tx.role >= Role.staff.rank() }

// Whether nothing differs that the booking's owner decides.
fn is_same_choice(previous: Booking?, current: Booking?) -> Bool {
  match (previous, current) {
    (none, none) => true
    (some(chosen), some(booking)) => booking.needs == chosen.needs
      and booking.is_pinned == chosen.is_pinned
      and booking.is_usual == chosen.is_usual
      and (not chosen.is_pinned or booking.desk_id == chosen.desk_id)
    else => false
  }
}

// Whether this was a usual booking for a later day, on a weekday that's no longer usual.
fn State.has_dropped(self, key: (Date, Text), previous: Booking?, today: Date) -> Bool {
  (date, owner) = key
  previous?.is_usual == true
    and date > today
    and @usual_days.get(owner) is some(usual)
    and not usual.since.has(date.weekday())
}

fn State.has_suitable_desk(self, booking: Booking) -> Bool {
  @desks.get(booking.desk_id) is some(desk) and equipment.covers(desk.equipment, booking.needs)
}

fn State.bookings_at(self, desk_id: Str, first_day: Date) -> List<((Date, Text), Booking)> {
  // The rules and the mutations both call this, so only these claims would notice a slip in it.
  claim every (key, booking) in result {
    identical(@bookings.row(key), some(booking))
      and booking.desk_id == desk_id
      and key.0 >= first_day
  }

  claim every key: (Date, Text) {
    if @bookings.row(key)?.desk_id == desk_id and key.0 >= first_day {
      result.any(row => row.0 == key)
    }
  }

  proof key_order.of_desk_days(desk_id, first_day)
  rows = @bookings.all_by(it => it.desk).under(desk_id).from((desk_id, first_day)).to_list()
  prove every (key, booking) in rows { identical(@bookings.row(key), some(booking)) }
  prove every key in rows.map(row => row.0) { @bookings.row(key)?.desk_id == desk_id }
  prove every key in rows.map(row => row.0) { key.0 >= first_day }
  rows
}

fn State.is_booked_between(self, from: Date, until: Date) -> Bool {
  claim every key: (Date, Text) {
    if from <= key.0 < until and @bookings.row(key) is not none { result }
  }

  proof key_order.of_days(from)
  proof key_order.of_days(until)
  @bookings.all().from(from).before(until).count() > 0
}
