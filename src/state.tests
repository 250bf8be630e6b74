// Ways into the private tables, for largest_floor.tests, whose offices would take too long to build
// by requests.

pub fn empty_office() -> State { State {} }

pub fn plant_booking(edit db: State, date: Date, person_id: Text, booking: Booking) {
  db.bookings.insert((date, person_id), booking)
}

// This books nothing, so they're left waiting for every date, behind those who were planted before.
pub fn plant_usual_days(
  edit db: State,
  person_id: Text,
  weekdays: [Weekday],
  needs: List<Equipment>,
) {
  db.usual_saves += 1
  since = Map.of(weekdays, weekday => (weekday, db.usual_saves))
  db.usual_days.insert(person_id, UsualDays { since, needs, save_number: db.usual_saves })
}

pub fn all_bookings(db: State) -> List<((Date, Text), Booking)> { db.bookings.all().to_list() }
pub fn is_anyone_waiting(db: State, date: Date) -> Bool { db.is_awaited(date) }
