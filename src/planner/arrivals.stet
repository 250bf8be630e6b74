// Where someone in a team may be put when they book on the day itself. Nobody will be moved to join
// them, so the first has to leave room for the rest.
import ./plan { Plan }
import ./score { Score }

// Lists the free desks that suit them and are beside their team. If they're the first of it, it's
// those in the largest group of touching free desks that has any. The one that they've been given
// for now counts as free.
pub fn desks_for(plan: Plan, current: Score, person: Int) -> List<Int> {
  is_free = plan.occupants.map(occupant => occupant is none or occupant == person)
  desks = List.filled_by(plan.desks.size, desk => desk)
  suitable = desks.filter(desk => is_free[desk] and plan.may_sit(person, desk))
  teammates = current.team_of(person).filter(other => other != person)
  if not teammates.is_empty() {
    beside = teammates.flat_map(teammate => current.neighbors_of(current.desk_of(teammate)))
    return suitable.filter(desk => beside.has(desk))
  }

  var room = List.filled(plan.desks.size, 0)
  for desk in suitable {
    if room[desk] > 0 { continue }
    group = current.group_around(desk, other => is_free[other])
    for member in group { room[member] = group.size }
  }

  most = room.max()
  suitable.filter(desk => room[desk] == most)
}
