// A change to many dates can only search each one briefly, since other changes wait for it. So each
// is followed up with a thorough search, in a change of its own. That goes for usual days, and for
// a manager's changes to the desks, the teams and the people.
part of state

import server/jobs

// ## Where a date stands

type FollowUpStage =
  | wanted  // It will be given a time, if it's a later date that has bookings.
  | scheduled(Moment)
  | settled  // It has had its thorough search, or has no need of one.

// How a stage is saved. A date that's wanted has no row, so that the dates which were booked by a
// release without follow-ups get one too.
pub data FollowUp { due: Moment? }

pub data FollowUpIndexes { due: store.Due }

pub FollowUpIndexes is store.Indexes<Date, FollowUp> {
  fn add_keys(edit self, _date: Date, follow_up: FollowUp) { @due.add(follow_up.due) }
}

fn State.follow_up_stage(self, date: Date) -> FollowUpStage {
  saved = @follow_ups.get(date) else return :wanted
  :scheduled(saved.due else return :settled)
}

fn State.set_follow_up_stage(edit self, date: Date, stage: FollowUpStage) {
  match stage {
    :wanted => @follow_ups.remove(date)
    :scheduled(due) => @follow_ups.put(date, FollowUp { due })
    :settled => @follow_ups.put(date, FollowUp { due: none })
  }
}

// ## From one stage to the next

// `rearrange` calls this after each search, with how many people are booked on that date.
fn State.note_search(edit self, date: Date, search: Search, headcount: Int) {
  match search {
    :brief(_) => @set_follow_up_stage(date, :wanted)

    // Every date starts out as wanted, but one person has nobody to be seated with. So this is how
    // a date's first booking by hand settles it. Once more people are in, a booking by hand leaves
    // the stage alone, since it mustn't call off a follow-up that a brief search has asked for.
    :ordinary if headcount <= 1 => @set_follow_up_stage(date, :settled)
    else => {}
  }
}

// These are a second apart, so that other changes get their turn between them. Any that are still
// to come get a new time, in case the clock has been set back.
fn State.schedule_follow_ups(edit self, tx: Tx) {
  claim identical(self, State { ..old self, follow_ups: @follow_ups })

  today = @today(tx)
  var due = tx.now
  for date in calendar.within_reach(today) {
    is_settled = @follow_up_stage(date) is :settled
    if date <= today or is_settled or @bookings.count_under(date) == 0 { continue }
    due += 1s
    @set_follow_up_stage(date, :scheduled(due))
  }
}

pub fn State.follow_up(edit self, tx: Tx, date: Date) {
  claim only_reseats(old self, self, @today(tx))
  claim if (old self).shares_no_desk() { @shares_no_desk() }

  // Nobody is moved on the day itself, however late this runs.
  claim every key: (Date, Text) {
    if key.0 <= @today(tx) { identical(@bookings.row(key), (old @bookings).row(key)) }
  }

  if date > @today(tx) { _ = @rearrange(date, @today(tx), :thorough) }  // They all have desks.
  @set_follow_up_stage(date, :settled)
}

// ## The jobs, which run until the server stops

// Books the next batch of usual days, and then schedules every follow-up that's wanted, whatever
// asked for it. The two share a change so that a batch's follow-ups don't wait for the next round.
// All eight weeks take seven batches, which have to fit in five minutes, along with those.
pub fn keep_booking_and_scheduling() {
  // The time of the last round is saved under this name, which is from before follow-ups.
  jobs.every(database, "book usual days", 30s, (db, tx) => {
    db.book_usual_days(tx)
    db.schedule_follow_ups(tx)
  })
}

pub fn keep_following_up() {
  jobs.when_due(
    database,
    db => db.follow_ups.times(it => it.due),
    (db, tx, date) => db.follow_up(tx, date),
  )
}
