// One day's seating, while it's being worked out. A Plan can only be changed a step at a time, and
// refuses a step that would break a rule, so the searches that propose the steps needn't be
// trusted.
//
// A person is a position in `bookings`, and a desk is a position in `desks`.
import ../../share/equipment
import ../state { Booking, Desk }

pub type Plan {
  pub readonly desks: List<(Text, Desk)>,  // with their ids
  pub readonly bookings: List<Booking>,    // as they were before this plan
  pub readonly seats: List<Int?>,          // each person's desk
  pub readonly occupants: List<Int?>,      // each desk's person
}
  claim @seats.size == @bookings.size and @occupants.size == @desks.size
  claim every person, seat in @seats {
    if seat is some(desk) {
      0 <= desk < @desks.size
        and @occupants[desk] == person
        and suits(@desks[desk], @bookings[person])
    }
  }
  claim every desk, occupant in @occupants {
    if occupant is some(person) { 0 <= person < @seats.size and @seats[person] == desk }
  }

pub fn suits(entry: (Text, Desk), booking: Booking) -> Bool {
  (id, desk) = entry
  equipment.covers(desk.equipment, booking.needs)
    and (not booking.is_pinned or id == booking.desk_id)
}

// Nobody has a seat yet.
pub fn Plan.new(take desks: List<(Text, Desk)>, take bookings: List<Booking>) -> Plan {
  seats: List<Int?> = List.filled(bookings.size, none)
  occupants: List<Int?> = List.filled(desks.size, none)
  Plan { desks, bookings, seats, occupants }
}

pub fn Plan.may_sit(self, person: Int, desk: Int) -> Bool { suits(@desks[desk], @bookings[person]) }

// The desk that this person had before, if they had one and it's still there.
pub fn Plan.previous_desk(self, person: Int) -> Int? {
  if @bookings[person].has_no_desk_yet() { return none }
  @desks.find_where(((id, _)) => id == @bookings[person].desk_id)
}

// A person can take a desk if it's free, or if whoever is there can have theirs in exchange.
pub fn Plan.may_move(self, person: Int, desk: Int) -> Bool {
  if not @may_sit(person, desk) { return false }
  other = @occupants[desk] else return true
  other != person and @seats[person] is some(vacated) and @may_sit(other, vacated)
}

// Does nothing unless `may_move` allows it.
pub fn Plan.move(edit self, person: Int, desk: Int) {
  // No step leaves anybody standing who had a seat.
  claim every anyone, seat in old @seats {
    if seat is not none { @seats[anyone] is not none }
  }

  if not @may_move(person, desk) { return }
  (vacated, displaced) = (@seats[person], @occupants[desk])
  if vacated is some(old_desk) { @occupants[old_desk] = displaced }
  if displaced is some(other) { @seats[other] = vacated }
  @seats[person] = desk
  @occupants[desk] = person
}
