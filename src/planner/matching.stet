// Finds everyone a suitable desk, without regard to teams.
import ../../share/equipment { Equipment }
import ./plan { Plan }

// Seats everyone if that can be done at all. People keep their previous desks, apart from those who
// have to make room. Those who had none are taken in order, and left standing if they don't fit.
pub fn seat_everyone(edit plan: Plan) {
  // Pins go first, since a new one may be on a desk that someone else had been given.
  return_to_desks(edit plan, is_pinned: true)
  return_to_desks(edit plan, is_pinned: false)
  var is_dead_end = List.filled(plan.desks.size, false)
  for person in 0..plan.bookings.size {
    if plan.seats[person] is not none { continue }
    for step in steps_to_seat(plan, person, edit is_dead_end) { plan.move(step.person, step.desk) }
  }
}

fn return_to_desks(edit plan: Plan, is_pinned: Bool) {
  for person in 0..plan.bookings.size {
    if plan.bookings[person].is_pinned != is_pinned { continue }
    if plan.previous_desk(person) is some(desk) { plan.move(person, desk) }
  }
}

data Step { person: Int, desk: Int }

// Searches breadth first for the shortest chain in which the newcomer takes someone's desk, they
// take another's, and so on up to a free one. It's empty if there's no such chain. No later chain
// can pass through the desks that were tried then, so they're marked as dead ends.
fn steps_to_seat(plan: Plan, newcomer: Int, edit is_dead_end: List<Bool>) -> List<Step> {
  var wanted_by: List<Int?> = List.filled(plan.desks.size, none)
  var seekers = Deque<Int>(), needs_tried = List<List<Equipment>>()
  seekers.push_back(newcomer)
  while seekers.pop_front() is some(person) {
    // Someone with the same needs has already tried every desk that would suit them.
    if needs_tried.has(plan.bookings[person].needs) { continue }
    if not plan.bookings[person].is_pinned { needs_tried.push(plan.bookings[person].needs) }
    for desk in 0..plan.desks.size {
      if is_dead_end[desk] or wanted_by[desk] is not none or not plan.may_sit(person, desk) {
        continue
      }

      wanted_by[desk] = person
      occupant = plan.occupants[desk] else return chain_from(plan, wanted_by, desk)
      seekers.push_back(occupant)
    }
  }

  for desk, seeker in wanted_by {
    if seeker is not none { is_dead_end[desk] = true }
  }

  []
}

// Starts at the free desk, so that each step clears the way for the next.
fn chain_from(plan: Plan, wanted_by: [Int?], free_desk: Int) -> List<Step> {
  var steps = List<Step>()
  var next: Int? = free_desk
  while next is some(desk) and wanted_by[desk] is some(person) {
    steps.push(Step { person, desk })
    next = plan.seats[person]
  }

  steps
}
