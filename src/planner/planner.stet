// Works out one day's seating. Nothing in this folder reads the store or the clock.
import ../../share/equipment
import ../state { Booking, Desk }
import ./arrivals
import ./clusters
import ./matching
import ./no_room { NoRoom }
import ./plan { Plan }
import ./score
import ./seating { Seating }

// How to look for good clusters, once everyone fits.
pub type Search =
  | same_day                // Only chooses desks for those who need a new one.
  | ordinary                // Moves one person at a time.
  | brief(date_count: Int)  // The same, but one change's effort is shared among that many dates.
  | thorough                // Also moves whole teams, and takes up to three times the effort.

// How much one change may search, in the units of `Score.effort_per_move`. Other changes wait
// meanwhile, so this comes to a fraction of a second.
const full_effort = 15_000_000

// Returns each booking's desk, as a position in `desks`, or none if they can't all be seated.
// `team_ids` has the team of each booking's owner.
pub fn arrange(
  desks: List<(Text, Desk)>,
  bookings: List<Booking>,
  team_ids: [Text?],
  search: Search,
) -> List<Int>? {
  claim if result is some(seats) { is_sound(desks, bookings, seats) }

  var plan = Plan(desks, bookings)
  matching.seat_everyone(edit plan)
  if plan.seats.any(seat => seat is none) { return none }

  move_cost = if search is :same_day { score.cost_of_moving_today } else { score.cost_of_moving }
  var seating = Seating(plan, team_ids, move_cost)
  match search {
    :same_day => arrivals.choose_desks(edit seating, team_ids)
    :ordinary => clusters.gather(edit seating, full_effort)
    :brief(date_count) => clusters.gather(edit seating, full_effort / date_count)
    :thorough => clusters.gather_thoroughly(edit seating, full_effort)
  }

  seating.plan.seats.map(seat => seat else panic("everyone has been seated"))
}

// Gives each newcomer the answer that they'd get by booking one after another, which is none if
// there's room for them. They must be unpinned, and have no desk yet.
pub fn admit(
  desks: List<(Text, Desk)>,
  booked: List<Booking>,
  newcomers: List<Booking>,
) -> List<NoRoom?> {
  var plan = Plan(desks, booked + newcomers)
  matching.seat_everyone(edit plan)

  // This is only false if the clock has been set back, to a day whose desk has since gone.
  do_others_fit = plan.seats[..booked.size].all(seat => seat is not none)
  var answers = List<NoRoom?>(), headcount: Int = booked.size
  for place, newcomer in newcomers {
    if do_others_fit and plan.seats[booked.size + place] is not none {
      answers.push(none)
      headcount += 1
    } else {
      answers.push(NoRoom(desks, newcomer, headcount + 1))
    }
  }

  answers
}

// Everyone has a desk of their own, with what they need, and it's the one they pinned if they did.
pub spec fn is_sound(desks: [(Text, Desk)], bookings: [Booking], seats: [Int]) -> Bool {
  seats.size == bookings.size and every person, seat in seats {
    0 <= seat < desks.size
      and equipment.covers(desks[seat].1.equipment, bookings[person].needs)
      and (not bookings[person].is_pinned or desks[seat].0 == bookings[person].desk_id)
      and every other in 0..person { seats[other] != seat }
  }
}
