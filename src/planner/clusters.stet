// Draws teammates together. Finding the very best seating would take too long, so this improves the
// one that it's given, a move at a time. The same day always gets the same answer.
import random { Rng }
import ./arrivals
import ./plan { Plan }
import ./reunion
import ./score { Score }

// How much worse a move may make the seating, at the start of each attempt to shake it loose.
// The first few are high enough for two teams to swap tables, which splits both along the way.
const tolerances = [6_000, 5_000, 4_000, 3_000, 1_500, 600]
const tries_per_person = 300

// Everyone in the plan must have a seat already. `effort` limits the search on a large, busy day.
pub fn gather(edit plan: Plan, team_ids: [Text?], is_today: Bool, effort: Int, is_thorough: Bool) {
  move_cost = if is_today { score.cost_of_moving_today } else { score.cost_of_moving }
  var best = Score(plan, team_ids, move_cost)
  tries = effort / best.effort_per_move() / 2

  // Usually few people are at a new desk, but it's everyone when usual days fill a date.
  var first_tries = 0
  for person in 0..plan.bookings.size {
    if first_tries > tries and not is_today { break }
    if not best.is_at_new_desk(person) { continue }
    if is_today and plan.is_newcomer(person) and team_ids[person] is not none {
      seat_arrival(edit plan, edit best, person)
    } else {
      try_every_desk(edit plan, edit best, person)
    }

    first_tries += plan.desks.size
  }

  if is_today { return }
  if is_thorough { reunion.reunite_teams(edit plan, edit best, effort) }

  // Half of the effort is for plain improvements, and the attempts share the other half.
  climb(edit plan, edit best, tries)
  share = tries / (2 * tolerances.size)
  var rng = random.new(plan.bookings.size)
  for tolerance in tolerances {
    if share < plan.desks.size { break }  // Even the shortest climb would take more.
    var trial = copy plan, trial_score = copy best
    shake(edit trial, edit trial_score, edit rng, tolerance, share)
    climb(edit trial, edit trial_score, share)
    if trial_score.total > best.total { (plan, best) = (trial, trial_score) }
  }

  if is_thorough { reunion.reunite_teams(edit plan, edit best, effort) }
  tidy(edit plan, edit best)
}

// The score only chooses among the desks that an arrival may have, unless there are none.
fn seat_arrival(edit plan: Plan, edit current: Score, person: Int) {
  desks = arrivals.desks_for(plan, current, person)
  first = desks.first() else return try_every_desk(edit plan, edit current, person)
  if first != current.desk_of(person) {
    current.move(person, first, displaced: none)
    plan.move(person, first)
  }

  for desk in desks { try_move(edit plan, edit current, person, desk, 0) }
}

// The tries can run out anywhere, and leave someone apart from their team or moved for nothing.
// This mends both. It has so few moves to try that it needs no limit.
fn tidy(edit plan: Plan, edit current: Score) {
  loop {
    start = current.total
    for person in 0..plan.bookings.size {
      if plan.bookings[person].is_pinned { continue }
      for desk in current.ways_to_join_team(person) {
        try_move(edit plan, edit current, person, desk, 0)
      }

      if current.is_at_new_desk(person) and plan.previous_desk(person) is some(desk) {
        try_move(edit plan, edit current, person, desk, 0)
      }
    }

    if current.total == start { return }
  }
}

// Makes moves that improve the seating, until there are none left or the tries run out.
fn climb(edit plan: Plan, edit current: Score, max_tries: Int) {
  var tries = 0
  loop {
    start = current.total
    for person in current.lonely_first() {
      if tries >= max_tries { return }
      try_every_desk(edit plan, edit current, person)
      tries += plan.desks.size
    }

    if current.total == start { return }
  }
}

fn try_every_desk(edit plan: Plan, edit current: Score, person: Int) {
  for desk in 0..plan.desks.size { try_move(edit plan, edit current, person, desk, 0) }
}

// A team can't cross the room unless its first member makes things worse for a while. So this makes
// random moves, and accepts less and less of a loss.
fn shake(edit plan: Plan, edit current: Score, edit rng: Rng, tolerance: Int, max_tries: Int) {
  tries = min(tries_per_person * plan.bookings.size, max_tries)
  for tries_left in reverse 0..tries {
    person = rng.below(plan.bookings.size)
    desk = desk_to_try(current, edit rng, person) else rng.below(plan.desks.size)
    try_move(edit plan, edit current, person, desk, tolerance * tries_left / tries)
  }
}

// Half of the time, this suggests a desk that's next to one of their team.
fn desk_to_try(current: Score, edit rng: Rng, person: Int) -> Int? {
  if rng.chance(0.5) { return none }
  teammate = try rng.choice(current.team_of(person))
  rng.choice(current.neighbors_of(current.desk_of(teammate)))
}

// Makes the move if it's allowed, and loses less than `tolerance`.
fn try_move(edit plan: Plan, edit current: Score, person: Int, desk: Int, tolerance: Int) {
  if not plan.may_move(person, desk) { return }
  (start, vacated, displaced) = (current.total, current.desk_of(person), plan.occupants[desk])
  current.move(person, desk, displaced)
  if current.total > start - tolerance {
    plan.move(person, desk)
  } else {
    current.move(person, vacated, displaced)
  }
}
