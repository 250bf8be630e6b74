// Why a booking doesn't fit, in words for its owner.
import ../../share/equipment
import ../state { Booking, Desk }

pub table NoRoom     | message: Str {
  no_desks           | "The office has no desks yet."
  no_such_desk       | "No desk in the office has everything you ticked."
  all_taken          | "Every desk is taken that day."
  pinned_desk_needed | "That desk is needed by someone who can't be seated anywhere else."
  all_suitable_taken | "Every desk with what you need is taken that day."
}

// `headcount` includes the booking that didn't fit.
pub fn NoRoom.new(desks: [(Text, Desk)], booking: Booking, headcount: Int) -> NoRoom {
  if desks.is_empty() {
    :no_desks
  } else if not desks.any(((_, desk)) => equipment.covers(desk.equipment, booking.needs)) {
    :no_such_desk
  } else if headcount > desks.size {
    :all_taken
  } else if booking.is_pinned {
    :pinned_desk_needed
  } else {
    :all_suitable_taken
  }
}
