// The rules in NOTES.md. They run after every change, whichever mutation made it, and nothing is
// saved if one is broken.
part of state

pub State is saved_state.Stored {
  keeps_members = true
  keeps_jobs = true
  staff_role = Role.staff.rank()  // The lowest rank for an export that takes `Staff`.

  fn rules(before: State, after: State, edit tx: Tx) {
    // A new table won't compile until it's listed here. Give it a rule too. The refusals and the
    // count of saves have none, since they only decide who is tried, and in what order. Nor do the
    // follow-ups, which only decide when a date is searched.
    State {
      calendar: _,
      holidays: _,
      employees: _,
      teams: _,
      desks: _,
      bookings: _,
      last_needs,
      usual_days: _,
      refusals: _,
      cancellations: _,
      usual_saves: _,
      follow_ups: _,
    } = after

    (caller, is_manager) = (copy tx.user_id, tx.role >= Role.staff.rank())
    (today, new_today) = (before.calendar.today(tx.now), after.calendar.today(tx.now))

    is_permitted = is_manager or keeps_office(before, after, caller)
    kept_office = tx.keeps_rule("only a manager changes the office", is_permitted)
    proved require kept_office

    kept_days =
      tx.keeps_rule("nobody loses a confirmed day", keeps_days(before, after, caller, is_manager))
    proved require kept_days

    kept_choices =
      tx.keeps_rule("people make only their own choices", keeps_choices(before, after, caller))
    proved require kept_choices

    kept_pins =
      tx.keeps_rule("nobody is moved from a pinned desk", keeps_pins(before, after, caller))
    proved require kept_pins

    is_alone = changes_one_own_day(before, after, caller, today)
    kept_own_days = tx.keeps_rule("a change to your own day changes nothing else", is_alone)
    proved require kept_own_days

    is_own = keeps_usual_days(before, after, caller, is_manager)
    kept_usual_days = tx.keeps_rule("only you choose your usual days", is_own)
    proved require kept_usual_days

    is_as_saved = books_as_saved(before, after, today)
    kept_to_saved = tx.keeps_rule("usual days book only what was saved", is_as_saved)
    proved require kept_to_saved

    is_remembered = keeps_cancellations(before, after, caller, today)
    kept_cancellations = tx.keeps_rule("a date that you cancel is never forgotten", is_remembered)
    proved require kept_cancellations

    kept_needs =
      tx.keeps_rule("a desk that's given has what's needed", gives_suitable_desks(before, after))
    proved require kept_needs

    kept_past =
      tx.keeps_rule("a day that has passed never changes", keeps_past(before, after, today))
    proved require kept_past

    kept_empty = tx.keeps_rule("nobody is booked on a holiday", keeps_holidays_empty(before, after))
    proved require kept_empty

    is_apart = keeps_holidays_apart(before, after)
    kept_bookings = tx.keeps_rule("adding or removing a holiday changes no booking", is_apart)
    proved require kept_bookings

    is_harmless = keeps_booked_dates(after, today, new_today)
    kept_dates = tx.keeps_rule("a new time zone doesn't end or reopen a booked day", is_harmless)
    proved require kept_dates

    is_as_past = keeps_holidays_past(after, today, new_today)
    kept_holidays = tx.keeps_rule("a new time zone doesn't end or reopen a holiday", is_as_past)
    proved require kept_holidays

    only_own_ticks = last_needs.all_changes(before.last_needs, (id, _, _) => id == caller)
    kept_ticks = tx.keeps_rule("only your own ticks are remembered for you", only_own_ticks)
    proved require kept_ticks

    kept_squares = keeps_pinned_desks(before, after, today)
    tx.guard_rule("a pinned desk stays where it is", kept_squares)

    kept_equipment = keeps_desks_suitable(before, after, today)
    tx.guard_rule("a booked desk keeps what's needed", kept_equipment)

    // Those two are proved of any office in which everyone has a suitable desk, and it's proved to
    // stay such an office. Only the tests that break a rule on purpose skip this.
    if not tx.skips_proof {
      spec was_suited = before.suits_everyone_from(today)
      proved require if was_suited { kept_squares }
      proved require if was_suited { kept_equipment }
      proved require if was_suited { after.suits_everyone_from(new_today) }

      // The bookings' index by desk checks this one as well.
      proved require if before.shares_no_desk() { after.shares_no_desk() }

      // This is what the rule about holidays is for.
      proved require if before.is_empty_on_holidays() { after.is_empty_on_holidays() }
    }
  }

  fn invariants(before: State, after: State, edit checks: saved_state.Checks) {
    State { employees, teams, .. } = after
    team_exists = employees.all_new_values(
      before.employees,
      employee => employee.team_id,
      team_id => if team_id is some(id) { teams.has(id) } else { true },
    )
    nobody_left_in_it = teams.all_changes(before.teams, (id, _, team) => {
      team is not none or employees.all().values().all(employee => employee.team_id != id)
    })

    kept_teams = checks.keeps_rule("everyone's team exists", team_exists and nobody_left_in_it)
    proved require kept_teams
  }
}

// People may give or change their own name, and nothing else.
fn keeps_office(before: State, after: State, caller: Str) -> Bool {
  after.calendar == before.calendar
    and after.holidays.all_changes(before.holidays, (_, _, _) => false)
    and after.desks.all_changes(before.desks, (_, _, _) => false)
    and after.teams.all_changes(before.teams, (_, _, _) => false)
    and after.employees.all_changes(before.employees, (id, previous, current) => {
      id == caller
        and current is some(employee)
        and employee.team_id == previous?.team_id
        and employee.has_left == (previous?.has_left else false)
    })
}

fn keeps_days(before: State, after: State, caller: Str, is_manager: Bool) -> Bool {
  after.bookings.all_changes(before.bookings, ((_, owner), _, current) => {
    current is not none
      or owner == caller
      or (is_manager and after.employees.get(owner)?.has_left == true)
  })
}

// Another person's change can alter nothing in a booking but its desk. It can only add a usual one,
// which `books_as_saved` holds to what its owner asked for.
fn keeps_choices(before: State, after: State, caller: Str) -> Bool {
  after.bookings.all_changes(before.bookings, ((_, owner), previous, current) => {
    booking = current else return true
    if owner == caller { return true }
    chosen = previous else return booking.is_usual
    chosen.needs == booking.needs
      and chosen.is_pinned == booking.is_pinned
      and chosen.is_usual == booking.is_usual
  })
}

fn keeps_usual_days(before: State, after: State, caller: Str, is_manager: Bool) -> Bool {
  after.usual_days.all_changes(before.usual_days, (owner, _, current) => {
    owner == caller
      or (current is none and is_manager and after.employees.get(owner)?.has_left == true)
  })
}

// This doesn't let off the caller. A usual booking never takes the place of one that was by hand.
fn books_as_saved(before: State, after: State, today: Date) -> Bool {
  after.bookings.all_changes(before.bookings, ((date, owner), previous, current) => {
    booking = current else return true
    if not booking.is_usual or is_same_choice(previous, current) { return true }
    usual = after.usual_days.get(owner) else return false
    may_take_date = match previous {
      some(held) => held.is_usual
      none => after.is_open_on(date) and not before.cancellations.has((date, owner))
    }

    may_take_date
      and date > today
      and usual.since.has(date.weekday())
      and booking.needs == usual.needs
      and not booking.is_pinned
  })
}

fn keeps_cancellations(before: State, after: State, caller: Str, today: Date) -> Bool {
  after.cancellations.all_changes(
    before.cancellations,
    ((_, owner), _, current) => owner == caller and current is not none,
  )
    and after.bookings.all_changes(before.bookings, (key, previous, current) => {
      key.1 != caller
        or current is not none
        or after.cancellations.has(key)
        or after.has_dropped(key, previous, today)
    })
}

// Whether this was a usual booking for a later day, on a weekday that's no longer usual.
fn State.has_dropped(self, key: (Date, Text), previous: Booking?, today: Date) -> Bool {
  (date, owner) = key
  previous?.is_usual == true
    and date > today
    and @usual_days.get(owner) is some(usual)
    and not usual.since.has(date.weekday())
}

fn keeps_pins(before: State, after: State, caller: Str) -> Bool {
  after.bookings.all_changes(before.bookings, ((_, owner), previous, current) => {
    (some(chosen), some(booking)) = (previous, current) else return true
    owner == caller or not chosen.is_pinned or booking.desk_id == chosen.desk_id
  })
}

// The rules about days, choices and pins let off the caller, since a rule can't see what they asked
// for. This one narrows that to a single day, or to what their usual days ask for, in a change that
// leaves the office alone. So booking one day can't upset another, and a manager's change to the
// office can't upset their own.
fn changes_one_own_day(before: State, after: State, caller: Str, today: Date) -> Bool {
  after.bookings.all_changes(before.bookings, ((date, owner), previous, current) => {
    if owner != caller or is_same_choice(previous, current) { return true }
    is_by_usual_days = current?.is_usual else after.has_dropped((date, owner), previous, today)
    is_same_office(before, after) and (is_by_usual_days or changes_only_day(before, after, date))
  })
}

// Whether nothing differs that the booking's owner decides.
fn is_same_choice(previous: Booking?, current: Booking?) -> Bool {
  match (previous, current) {
    (none, none) => true
    (some(chosen), some(booking)) => booking.needs == chosen.needs
      and booking.is_pinned == chosen.is_pinned
      and booking.is_usual == chosen.is_usual
      and (not chosen.is_pinned or booking.desk_id == chosen.desk_id)
    else => false
  }
}

fn is_same_office(before: State, after: State) -> Bool {
  after.calendar == before.calendar
    and after.desks.all_changes(before.desks, (_, _, _) => false)
    and after.teams.all_changes(before.teams, (_, _, _) => false)
    and after.employees.all_changes(before.employees, (_, _, _) => false)
}

fn changes_only_day(before: State, after: State, date: Date) -> Bool {
  after.bookings.all_changes(before.bookings, ((changed, _), _, _) => changed == date)
}

fn keeps_pinned_desks(before: State, after: State, today: Date) -> Bool {
  after.desks.all_changes(before.desks, (id, previous, current) => {
    previous?.square == current?.square
      or after.bookings_at(id, today).all(((_, booking)) => not booking.is_pinned)
  })
}

fn gives_suitable_desks(before: State, after: State) -> Bool {
  after.bookings.all_changes(before.bookings, (_, _, current) => {
    booking = current else return true
    after.has_suitable_desk(booking)
  })
}

fn keeps_desks_suitable(before: State, after: State, today: Date) -> Bool {
  after.desks.all_changes(before.desks, (id, _, _) => {
    after.bookings_at(id, today).all(((_, booking)) => after.has_suitable_desk(booking))
  })
}

fn keeps_past(before: State, after: State, today: Date) -> Bool {
  after.bookings.all_changes(before.bookings, ((date, _), _, _) => date >= today)
    and after.holidays.all_changes(before.holidays, (date, _, _) => date >= today)
}

// Neither a booking nor a holiday can be added on a date that has the other.
fn keeps_holidays_empty(before: State, after: State) -> Bool {
  after.bookings.all_changes(before.bookings, ((date, _), previous, current) => {
    previous is not none or current is none or not after.holidays.has(date)
  })
    and after.holidays.all_changes(before.holidays, (date, _, current) => {
      current is none or after.bookings.count_under(date) == 0
    })
}

// This rules out even a move to another desk.
fn keeps_holidays_apart(before: State, after: State) -> Bool {
  after.holidays.all_changes(before.holidays, (_, _, _) => false)
    or after.bookings.all_changes(before.bookings, (_, _, _) => false)
}

// A day that's ended early is lost, though its row is still there.
fn keeps_booked_dates(after: State, today: Date, new_today: Date) -> Bool {
  today == new_today or not after.is_booked_between(min(today, new_today), max(today, new_today))
}

// Each holiday has passed just if it had before.
fn keeps_holidays_past(after: State, today: Date, new_today: Date) -> Bool {
  today == new_today
    or after.holidays.all().keys().all(date => (date < today) == (date < new_today))
}

fn State.has_suitable_desk(self, booking: Booking) -> Bool {
  @desks.get(booking.desk_id) is some(desk) and equipment.covers(desk.equipment, booking.needs)
}

fn State.bookings_at(self, desk_id: Str, first_day: Date) -> List<((Date, Text), Booking)> {
  // The rules and the mutations both call this, so only these claims would notice a slip in it.
  claim every (key, booking) in result {
    identical(@bookings.row(key), some(booking))
      and booking.desk_id == desk_id
      and key.0 >= first_day
  }

  claim every key: (Date, Text) {
    if @bookings.row(key)?.desk_id == desk_id and key.0 >= first_day {
      result.any(row => row.0 == key)
    }
  }

  proof key_order.of_desk_days(desk_id, first_day)
  rows = @bookings.all_by(it => it.desk).under(desk_id).from((desk_id, first_day)).to_list()
  prove every (key, booking) in rows { identical(@bookings.row(key), some(booking)) }
  prove every key in rows.map(row => row.0) { @bookings.row(key)?.desk_id == desk_id }
  prove every key in rows.map(row => row.0) { key.0 >= first_day }
  rows
}

fn State.is_booked_between(self, from: Date, until: Date) -> Bool {
  claim every key: (Date, Text) {
    if from <= key.0 < until and @bookings.row(key) is not none { result }
  }

  proof key_order.of_days(from)
  proof key_order.of_days(until)
  @bookings.all().from(from).before(until).count() > 0
}
