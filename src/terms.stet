// The terms that the claims about bookings are written in. None of this is ever run.
part of state

// ## One state

spec fn State.suits_everyone(self, date: Date) -> Bool {
  every id: Text {
    if @bookings.row((date, id)) is some(booking) { @has_suitable_desk(booking) }
  }
}

// This calls none of the code, since a `proved require` would have to show that it returns.
spec fn State.suits_everyone_from(self, first_day: Date) -> Bool {
  every key: (Date, Text) {
    if key.0 >= first_day and @bookings.row(key) is some(booking) {
      @desks.row(booking.desk_id) is some(desk)
        and every kind: Equipment { desk.equipment.has(kind) or not booking.needs.has(kind) }
    }
  }
}

spec fn State.shares_no_desk(self) -> Bool {
  every date: Date { @shares_no_desk_on(date) }
}

spec fn State.shares_no_desk_on(self, date: Date) -> Bool {
  every one: Text {
    every other: Text {
      if @bookings.row((date, one)) is some(first)
          and @bookings.row((date, other)) is some(second) {
        one == other or first.desk_id != second.desk_id
      }
    }
  }
}

spec fn State.is_empty_on_holidays(self) -> Bool {
  every key: (Date, Text) { @holidays.row(key.0) is none or @bookings.row(key) is none }
}

pub proof fn new_office_is_sound(today: Date) {
  claim State {}.suits_everyone_from(today) and State {}.shares_no_desk()
  claim State {}.is_empty_on_holidays()
}

// Only a claim can call this, so it shows other modules' code nothing.
pub spec fn State.saved_booking(self, date: Date, person_id: Text) -> Booking? {
  @bookings.row((date, person_id))
}

// ## A change

// All that has changed is that some unpinned bookings, from today on, are at other suitable desks.
spec fn only_reseats(before: State, after: State, today: Date) -> Bool {
  every key: (Date, Text) { is_only_reseated(before, after, key, today) }
}

spec fn is_only_reseated(before: State, after: State, key: (Date, Text), today: Date) -> Bool {
  match (before.bookings.row(key), after.bookings.row(key)) {
    (none, none) => true
    (some(previous), some(current)) => current.needs == previous.needs
      and current.is_pinned == previous.is_pinned
      and current.is_usual == previous.is_usual
      and (current.desk_id == previous.desk_id
        or (not current.is_pinned and key.0 >= today and after.has_suitable_desk(current)))
    else => false
  }
}

spec fn keeps_other_days(before: State, after: State, date: Date) -> Bool {
  every key: (Date, Text) {
    if key.0 != date { identical(after.bookings.row(key), before.bookings.row(key)) }
  }
}

// Nobody has gained or lost a day, a need or a pinned desk.
pub spec fn keeps_all_choices(before: State, after: State) -> Bool {
  every key: (Date, Text) {
    is_same_choice(before.bookings.row(key), after.bookings.row(key))
  }
}

// The same, apart from this one booking.
pub spec fn keeps_choices_except(before: State, after: State, date: Date, person_id: Text) -> Bool {
  every key: (Date, Text) {
    key == (date, person_id) or is_same_choice(before.bookings.row(key), after.bookings.row(key))
  }
}

// This person has no booking from today on, and every other choice is as it was.
pub spec fn frees_only_days_of(before: State, after: State, person_id: Str, today: Date) -> Bool {
  every key: (Date, Text) {
    if key.1 == person_id and key.0 >= today {
      after.bookings.row(key) is none
    } else {
      is_same_choice(before.bookings.row(key), after.bookings.row(key))
    }
  }
}

// ## Usual days

pub spec fn State.saved_usual_days(self, person_id: Text) -> UsualDays? {
  @usual_days.row(person_id)
}

// This later day is booked just as its owner's usual days ask, at a suitable desk.
spec fn State.is_booked_as_usual(self, key: (Date, Text), today: Date) -> Bool {
  booking = @bookings.row(key) else return false
  usual = @usual_days.row(key.1) else return false
  key.0 > today
    and usual.since.has(key.0.weekday())
    and booking.needs == usual.needs
    and booking.is_usual
    and not booking.is_pinned
    and @has_suitable_desk(booking)
}

spec fn is_added_as_usual(before: State, after: State, key: (Date, Text), today: Date) -> Bool {
  before.bookings.row(key) is none
    and before.cancellations.row(key) is none
    and before.is_open_on(key.0)
    and after.is_booked_as_usual(key, today)
}

// A usual booking has been given the new needs, or has gone along with its weekday.
spec fn is_revised(before: State, after: State, key: (Date, Text), today: Date) -> Bool {
  previous = before.bookings.row(key)
  if after.bookings.row(key) is none { return after.has_dropped(key, previous, today) }
  previous?.is_usual == true and after.is_booked_as_usual(key, today)
}

spec fn only_adds_usual_days(before: State, after: State, today: Date) -> Bool {
  every key: (Date, Text) {
    is_only_reseated(before, after, key, today) or is_added_as_usual(before, after, key, today)
  }
}

spec fn only_revises_days_of(before: State, after: State, person_id: Text, today: Date) -> Bool {
  every key: (Date, Text) {
    is_only_reseated(before, after, key, today)
      or (key.1 == person_id and is_revised(before, after, key, today))
  }
}

// What saving usual days must never do. Only this person's usual bookings for later days may be
// altered or lost, no canceled date comes back, and no remembered ticks change.
pub spec fn does_no_harm(before: State, after: State, person_id: Text, today: Date) -> Bool {
  identical(after.last_needs, before.last_needs) and every key: (Date, Text) {
    may_differ = match before.bookings.row(key) {
      some(held) => key.1 == person_id and held.is_usual
      none => before.cancellations.row(key) is none
    }

    (may_differ and key.0 > today)
      or is_same_choice(before.bookings.row(key), after.bookings.row(key))
  }
}
