// Moves a split team all at once. One person at a time, it may never get back together, since every
// step but the last can make the seating worse.
import ./plan { Plan }
import ./score { Score }
import ./seating { Seating }

// Tries each split team around every desk, and puts it wherever that helps most, if anywhere.
pub fn reunite_teams(edit seating: Seating, effort: Int) {
  var tries_left = effort / seating.score.effort_per_move()
  loop {
    start = seating.score.total
    for team in seating.score.teams() {
      if not seating.score.is_team_split(team[0]) { continue }
      var best = List<Int>(), best_total = seating.score.total
      for center in 0..seating.plan.desks.size {
        if tries_left <= 0 { break }
        patch = patch_around(seating.plan, center, team.size)
        way_back = move_team(edit seating, team, patch)
        if seating.score.total > best_total { (best, best_total) = (patch, seating.score.total) }
        for (person, desk) in way_back { seating.move(person, desk) }
        tries_left -= 2 * team.size
      }

      _ = move_team(edit seating, team, best)
    }

    if seating.score.total == start { return }
  }
}

// Starts from `center`, and keeps adding the desk that's closest to those that it has.
fn patch_around(plan: Plan, center: Int, size: Int) -> List<Int> {
  var patch: List<Int> = [center]
  var pulls = List.filled_by(plan.desks.size, desk => (desk, 0))
  _ = pulls.remove(center)
  while patch.size < size {
    latest = plan.desks[patch[patch.size - 1]].1.square
    var closest = 0
    for at in 0..pulls.size {
      pulls[at].1 += score.closeness(latest, plan.desks[pulls[at].0].1.square)
      if pulls[at].1 > pulls[closest].1 { closest = at }
    }

    patch.push(pulls.remove(closest).0)
  }

  patch
}

// Moves as many of the team into the patch as may go, starting with those who need the most.
// Returns the moves that would undo it, in order.
fn move_team(edit seating: Seating, team: [Int], patch: [Int]) -> List<(Int, Int)> {
  held = team.map(person => seating.score.desk_of(person))
  var wanted = patch.filter(desk => not held.has(desk)), origins = List<(Int, Int)>()
  for person in team.sorted_by(person => -seating.plan.bookings[person].needs.size) {
    origin = seating.score.desk_of(person)
    if patch.has(origin) { continue }
    at = wanted.find_where(desk => seating.plan.may_move(person, desk)) else continue
    seating.move(person, wanted.remove(at))
    origins.push((person, origin))
  }

  origins.reversed()
}
