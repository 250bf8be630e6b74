// Works out one day's seating. Nothing in this folder reads the store or the clock.
import ../../share/equipment
import ../state { Booking, Desk }
import ./clusters
import ./matching
import ./plan { Plan }

// How much one change may search, in the units of `Score.effort_per_move`. Other changes wait
// meanwhile, so this comes to a fraction of a second.
pub const full_effort = 15_000_000

// Returns each booking's desk, as a position in `desks`, or none if they can't all be seated.
// `team_ids` has the team of each booking's owner.
pub fn arrange(
  desks: List<(Text, Desk)>,
  bookings: List<Booking>,
  team_ids: [Text?],
  is_today: Bool,
  effort: Int = full_effort,
) -> List<Int>? {
  claim if result is some(seats) { is_sound(desks, bookings, seats) }

  var plan = Plan(desks, bookings)
  matching.seat_everyone(edit plan)
  if plan.seats.any(seat => seat is none) { return none }
  clusters.gather(edit plan, team_ids, is_today, effort)
  plan.seats.map(seat => seat else panic("everyone has been seated"))
}

// Everyone has a desk of their own, with what they need, and it's the one they pinned if they did.
pub spec fn is_sound(desks: [(Text, Desk)], bookings: [Booking], seats: [Int]) -> Bool {
  seats.size == bookings.size and every person, seat in seats {
    0 <= seat < desks.size
      and equipment.covers(desks[seat].1.equipment, bookings[person].needs)
      and (not bookings[person].is_pinned or desks[seat].0 == bookings[person].desk_id)
      and every other in 0..person { seats[other] != seat }
  }
}
