// Seating on the day itself. Nobody will be moved to join their team, so the first of it to book
// has to leave room for the rest.
import ./plan { Plan }
import ./score { Score }
import ./seating { Seating }

// Finds a better desk for each person who has just booked, or has had to move.
pub fn choose_desks(edit seating: Seating, team_ids: [Text?]) {
  for person, team_id in team_ids {
    if not seating.score.is_at_new_desk(person) { continue }
    if seating.plan.bookings[person].has_no_desk_yet() and team_id is not none {
      seat_with_team(edit seating, person)
    } else {
      seating.try_every_desk(person)
    }
  }
}

// The score only chooses among the desks that they may have, unless there are none.
fn seat_with_team(edit seating: Seating, person: Int) {
  desks = desks_for(seating.plan, seating.score, person)
  first = desks.first() else return seating.try_every_desk(person)
  seating.move(person, first)
  for desk in desks { seating.try_move(person, desk) }
}

// Lists the free desks that suit them and are beside their team. If they're the first of it, it's
// those in the largest group of touching free desks that has any. The one that they've been given
// for now counts as free.
fn desks_for(plan: Plan, current: Score, person: Int) -> List<Int> {
  is_free = plan.occupants.map(occupant => occupant is none or occupant == person)
  desks = List.filled_by(plan.desks.size, desk => desk)
  suitable = desks.filter(desk => is_free[desk] and plan.may_sit(person, desk))
  teammates = current.team_of(person).filter(other => other != person)
  if not teammates.is_empty() {
    beside = teammates.flat_map(teammate => current.neighbors_of(current.desk_of(teammate)))
    return suitable.filter(desk => beside.has(desk))
  }

  var room = List.filled(plan.desks.size, 0)
  for desk in suitable {
    if room[desk] > 0 { continue }
    group = current.group_around(desk, other => is_free[other])
    for member in group { room[member] = group.size }
  }

  most = room.max()
  suitable.filter(desk => room[desk] == most)
}
