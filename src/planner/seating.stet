// A plan in which everyone has a seat, and its score. The searches move people only through this,
// so the two can't get out of step.
import ./plan { Plan }
import ./score { Score }

pub type Seating { pub readonly plan: Plan, pub readonly score: Score }

// `move_cost` is what it costs to take someone from the desk that they had before.
pub fn Seating.new(take plan: Plan, team_ids: [Text?], move_cost: Int) -> Seating {
  Seating { score: Score(plan, team_ids, move_cost), plan }
}

// Makes the move if it's allowed, whatever that does to the score.
pub fn Seating.move(edit self, person: Int, desk: Int) {
  if not @plan.may_move(person, desk) { return }
  @score.move(person, desk, @plan.occupants[desk])
  @plan.move(person, desk)
}

// Makes the move if it's allowed, and loses less than `tolerance`. Most tries are undone, so the
// plan is left alone until the score has decided.
pub fn Seating.try_move(edit self, person: Int, desk: Int, tolerance: Int = 0) {
  if not @plan.may_move(person, desk) { return }
  (start, vacated, displaced) = (@score.total, @score.desk_of(person), @plan.occupants[desk])
  @score.move(person, desk, displaced)
  if @score.total > start - tolerance {
    @plan.move(person, desk)
  } else {
    @score.move(person, vacated, displaced)
  }
}

pub fn Seating.try_every_desk(edit self, person: Int) {
  for desk in 0..@plan.desks.size { @try_move(person, desk) }
}
