// Draws teammates together on a later day. Finding the very best seating would take too long, so
// this improves the one that it's given, a move at a time. The same day always gets the same
// answer.
import random { Rng }
import ./arrivals
import ./plan { Plan }
import ./reunion
import ./score { Score }
import ./seating { Seating }

// How much worse a move may make the seating, at the start of each attempt to shake it loose.
// The first few are high enough for two teams to swap tables, which splits both along the way.
const tolerances = [6_000, 5_000, 4_000, 3_000, 1_500, 600]
const tries_per_person = 300

// `effort` limits the search on a large, busy day.
pub fn gather(edit seating: Seating, effort: Int) {
  place_those_at_new_desks(edit seating, effort)
  explore(edit seating, effort)
  tidy(edit seating)
}

pub fn gather_thoroughly(edit seating: Seating, effort: Int) {
  place_those_at_new_desks(edit seating, effort)
  reunion.reunite_teams(edit seating, effort)
  explore(edit seating, effort)
  reunion.reunite_teams(edit seating, effort)
  tidy(edit seating)
}

// How many moves can be tried with half of this effort.
fn half_in_tries(effort: Int, current: Score) -> Int { effort / current.effort_per_move() / 2 }

// Usually few people are at a new desk, but it's everyone when usual days fill a date.
fn place_those_at_new_desks(edit seating: Seating, effort: Int) {
  var tries_left = half_in_tries(effort, seating.score)
  for person in 0..seating.plan.bookings.size {
    if tries_left < 0 { return }
    if not seating.score.is_at_new_desk(person) { continue }
    seating.try_every_desk(person)
    tries_left -= seating.plan.desks.size
  }
}

// Half of the effort is for plain improvements, and the attempts share the other half.
fn explore(edit seating: Seating, effort: Int) {
  tries = half_in_tries(effort, seating.score)
  climb(edit seating, tries)
  share = tries / (2 * tolerances.size)
  var rng = random.new(seating.plan.bookings.size)
  for tolerance in tolerances {
    if share < seating.plan.desks.size { return }  // Even the shortest climb would take more.
    var trial = copy seating
    shake(edit trial, edit rng, tolerance, share)
    climb(edit trial, share)
    if trial.score.total > seating.score.total { seating = trial }
  }
}

// The tries can run out anywhere, and leave someone apart from their team or moved for nothing.
// This mends both. It has so few moves to try that it needs no limit.
fn tidy(edit seating: Seating) {
  loop {
    start = seating.score.total
    for person in 0..seating.plan.bookings.size {
      if seating.plan.bookings[person].is_pinned { continue }
      for desk in seating.score.ways_to_join_team(person) { seating.try_move(person, desk) }
      if seating.score.is_at_new_desk(person) and seating.plan.previous_desk(person) is some(desk) {
        seating.try_move(person, desk)
      }
    }

    if seating.score.total == start { return }
  }
}

// Makes moves that improve the seating, until there are none left or the tries run out.
fn climb(edit seating: Seating, max_tries: Int) {
  var tries = 0
  loop {
    start = seating.score.total
    for person in seating.score.lonely_first() {
      if tries >= max_tries { return }
      seating.try_every_desk(person)
      tries += seating.plan.desks.size
    }

    if seating.score.total == start { return }
  }
}

// A team can't cross the room unless its first member makes things worse for a while. So this makes
// random moves, and accepts less and less of a loss.
fn shake(edit seating: Seating, edit rng: Rng, tolerance: Int, max_tries: Int) {
  tries = min(tries_per_person * seating.plan.bookings.size, max_tries)
  for tries_left in reverse 0..tries {
    person = rng.below(seating.plan.bookings.size)
    desk = desk_to_try(seating.score, edit rng, person) else rng.below(seating.plan.desks.size)
    seating.try_move(person, desk, tolerance * tries_left / tries)
  }
}

// Half of the time, this suggests a desk that's next to one of their team.
fn desk_to_try(current: Score, edit rng: Rng, person: Int) -> Int? {
  if rng.chance(0.5) { return none }
  teammate = try rng.choice(current.team_of(person))
  rng.choice(current.neighbors_of(current.desk_of(teammate)))
}
