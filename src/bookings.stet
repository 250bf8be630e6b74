// Booking, changing and canceling your own days. None of these takes a person's id, so there's no
// way to ask for a change to someone else's.
import calls { Edit, Seen }
import time { Date }
import server/backend { Now, Tx, User }
import ../share/equipment { Equipment }
import ./account
import ./calendar { weeks_ahead }
import ./planner/no_room { NoRoom }
import ./state { Booking, keeps_choices_except, no_desk_yet, State }

// The part of a booking that its owner decides.
pub data Choice { needs: List<Equipment> = [], pinned_desk_id: Text? = none }

pub fn Choice.new(booking: Booking) -> Choice {
  pinned_desk_id = if booking.is_pinned { some(booking.desk_id) } else { none }
  Choice { needs: booking.needs, pinned_desk_id }
}

pub data MyBooking {
  key date: Date,
  desk_name: Text,
  choice: Choice,
  is_usual: Bool,
  has_unmet_needs: Bool,
}

pub fn MyBooking.new(db: State, user: User, date: Date, booking: Booking) -> MyBooking {
  desk_name = db.desks.get(booking.desk_id)?.name else "removed"
  MyBooking {
    date,
    desk_name,
    choice: Choice(booking),
    is_usual: booking.is_usual,
    has_unmet_needs: db.has_own_unmet_needs(user, date),
  }
}

export query upcoming(user: User, db: State, now: Now) -> List<MyBooking> {
  dates = db.own_days(user, db.calendar.today(now))
  dates.map(
    date => MyBooking(db, user, date, db.own_booking(user, date) else panic("that day is booked"))
  )
}

export mutation book(user: User, edit db: State, edit tx: Tx, date: Date, choice: Choice) {
  claim if succeeds { is_granted(db, date, tx.user_id, choice) }
  claim keeps_choices_except(old db, db, date, tx.user_id)

  check_not_past(date, db.today(tx))
  if db.own_booking(user, date) is not none {
    fail calls.invalid("You've already booked that day.")
  }

  match db.status(date, db.today(tx)) {
    :closed => fail calls.invalid("The office is closed that day.")
    :too_early => fail calls.invalid("You can book up to {weeks_ahead} weeks ahead.")
    else => save(edit db, tx, user, date, choice)
  }
}

// If this is refused, the booking stays as it was.
export mutation change(
  user: User,
  edit db: State,
  edit tx: Tx,
  date: Date,
  choice: Edit<Choice>,
) -> Choice {
  claim if succeeds {
    last Edit<Choice>.over(choice, _, _) returned typed and is_granted(db, date, tx.user_id, typed)
  }

  claim keeps_choices_except(old db, db, date, tx.user_id)

  check_not_past(date, db.today(tx))
  save(edit db, tx, user, date, choice.over(saved_choice(db, user, date)))
  saved_choice(db, user, date)
}

export mutation cancel(user: User, edit db: State, edit tx: Tx, date: Date, seen: Seen<Choice>) {
  // The two ids are always the same, but a proof doesn't know that.
  claim if succeeds and user.id == tx.user_id { db.saved_booking(date, user.id) is none }
  claim keeps_choices_except(old db, db, date, tx.user_id)

  booking = db.own_booking(user, date) else return
  check_not_past(date, db.today(tx))
  seen.check_unchanged(Choice(booking))
  db.cancel(tx, date)
}

// The saved booking has just the needs and the pin that were asked for, and its desk has all that
// was ticked. This doesn't call the helpers that `save` does, so it can't share a slip with them.
spec fn is_granted(db: State, date: Date, person_id: Text, asked: Choice) -> Bool {
  booking = db.saved_booking(date, person_id) else return false
  desk = db.desks.row(booking.desk_id) else return false
  has_pin = match asked.pinned_desk_id {
    some(id) => booking.is_pinned and booking.desk_id == id
    none => not booking.is_pinned
  }

  has_pin and every kind: Equipment {
    booking.needs.has(kind) == asked.needs.has(kind)
      and (desk.equipment.has(kind) or not asked.needs.has(kind))
  }
}

fn saved_choice(db: State, user: User, date: Date) -> Choice {
  Choice(db.own_booking(user, date) else fail calls.not_found("You have no booking that day."))
}

fn check_not_past(date: Date, today: Date) {
  if date < today { fail calls.invalid("That day has already passed.") }
}

fn save(edit db: State, tx: Tx, user: User, date: Date, choice: Choice) {
  needs = equipment.in_order(choice.needs)
  if choice.pinned_desk_id is some(desk_id) {
    check_desk_suits(db, desk_id, needs)
    check_desk_can_be_taken(db, user, desk_id, date, is_today: date == db.today(tx))
  }

  booking = Booking {
    desk_id: choice.pinned_desk_id else db.own_booking(user, date)?.desk_id else no_desk_yet,
    needs,
    is_pinned: choice.pinned_desk_id is not none,
    is_usual: false,  // `book` keeps the mark if nothing has changed.
  }

  if not db.book(tx, date, booking) {
    reason = NoRoom(db.desks.all().to_list(), booking, headcount: db.attendance(user, date).size)
    fail calls.invalid(reason.message)
  }
}

fn check_desk_suits(db: State, desk_id: Str, needs: [Equipment]) {
  desk = db.desks.get(desk_id) else fail calls.invalid("That desk has been removed.")
  if needs.first_where(kind => not desk.equipment.has(kind)) is some(missing) {
    fail calls.invalid("You ticked “{missing.label}”, which desk {desk.name} doesn't offer.")
  }
}

fn check_desk_can_be_taken(db: State, user: User, desk_id: Str, date: Date, is_today: Bool) {
  present = db.attendance(user, date)
  holder = present.first_where(it => it.desk_id == desk_id and it.person_id != user.id) else return
  name = account.name_of(db, holder.person_id)
  if holder.is_pinned { fail calls.invalid("{name} has pinned that desk.") }
  if is_today {
    fail calls.invalid("{name} has that desk today, and may already be sitting there.")
  }
}
