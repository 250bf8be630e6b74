// The terms that the claims about bookings are written in. None of this is ever run.
part of state

// ## One state

spec fn State.suits_everyone(self, date: Date) -> Bool {
  every id: Text {
    if @bookings.row((date, id)) is some(booking) { @has_suitable_desk(booking) }
  }
}

// This calls none of the code, since a `proved require` would have to show that it returns.
spec fn State.suits_everyone_from(self, first_day: Date) -> Bool {
  every key: (Date, Text) {
    if key.0 >= first_day and @bookings.row(key) is some(booking) {
      @desks.row(booking.desk_id) is some(desk)
        and every kind: Equipment { desk.equipment.has(kind) or not booking.needs.has(kind) }
    }
  }
}

spec fn State.shares_no_desk(self) -> Bool {
  every date: Date { @shares_no_desk_on(date) }
}

spec fn State.shares_no_desk_on(self, date: Date) -> Bool {
  every one: Text {
    every other: Text {
      if @bookings.row((date, one)) is some(first)
          and @bookings.row((date, other)) is some(second) {
        one == other or first.desk_id != second.desk_id
      }
    }
  }
}

pub proof fn new_office_is_sound(today: Date) {
  claim State {}.suits_everyone_from(today) and State {}.shares_no_desk()
}

// Only a claim can call this, so it shows other modules' code nothing.
pub spec fn State.saved_booking(self, date: Date, person_id: Text) -> Booking? {
  @bookings.row((date, person_id))
}

// ## A change

// All that has changed is that some unpinned bookings, from today on, are at other suitable desks.
spec fn only_reseats(before: State, after: State, today: Date) -> Bool {
  every key: (Date, Text) {
    match (before.bookings.row(key), after.bookings.row(key)) {
      (none, none) => true
      (some(previous), some(current)) => current.needs == previous.needs
        and current.is_pinned == previous.is_pinned
        and (current.desk_id == previous.desk_id
          or (not current.is_pinned and key.0 >= today and after.has_suitable_desk(current)))
      else => false
    }
  }
}

spec fn keeps_other_days(before: State, after: State, date: Date) -> Bool {
  every key: (Date, Text) {
    if key.0 != date { identical(after.bookings.row(key), before.bookings.row(key)) }
  }
}

// Nobody has gained or lost a day, a need or a pinned desk.
pub spec fn keeps_all_choices(before: State, after: State) -> Bool {
  every key: (Date, Text) {
    is_same_choice(before.bookings.row(key), after.bookings.row(key))
  }
}

// The same, apart from this one booking.
pub spec fn keeps_choices_except(before: State, after: State, date: Date, person_id: Text) -> Bool {
  every key: (Date, Text) {
    key == (date, person_id) or is_same_choice(before.bookings.row(key), after.bookings.row(key))
  }
}

// This person has no booking from today on, and every other choice is as it was.
pub spec fn frees_only_days_of(before: State, after: State, person_id: Str, today: Date) -> Bool {
  every key: (Date, Text) {
    if key.1 == person_id and key.0 >= today {
      after.bookings.row(key) is none
    } else {
      is_same_choice(before.bookings.row(key), after.bookings.row(key))
    }
  }
}
