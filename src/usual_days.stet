// The weekdays on which you're booked without asking each time. As with bookings, none of these
// takes a person's id.
import calls { Seen }
import time { Date }
import server/backend { Now, Tx, User }
import ../share/equipment { Equipment }
import ./calendar { Weekday }
import ./state { State }

pub data Routine { weekdays: List<Weekday> = [], needs: List<Equipment> = [] }

// `dates` has the bookings that a save may change or cancel.
pub data SavedRoutine { routine: Routine = Routine {}, dates: List<Date> = [] }

pub data MissedDay { key date: Date, reason: Text }

// `unmet` counts the days that couldn't be given the new needs.
pub data Outcome { booked: Int, missed: Int = 0, unmet: Int = 0 }

export query mine(user: User, db: State, now: Now) -> SavedRoutine {
  SavedRoutine(db, user, db.calendar.today(now))
}

fn SavedRoutine.new(db: State, user: User, today: Date) -> SavedRoutine {
  usual = db.own_usual_days(user) else return SavedRoutine {}
  routine = Routine { weekdays: usual.since.keys().sorted(), needs: usual.needs }
  SavedRoutine { routine, dates: db.own_usual_dates(user, today) }
}

export query missed(user: User, db: State, now: Now) -> List<MissedDay> {
  calendar.within_reach(db.calendar.today(now)).filter_map(date => {
    reason: Text = match try db.own_miss(user, date) {
      :canceled => "You canceled this day."
      :refused(no_room) => no_room.message
    }

    MissedDay { date, reason }
  })
}

// With `seen`, this cancels just the days that the page asked about, and can't undo another save.
export mutation save(
  user: User,
  edit db: State,
  edit tx: Tx,
  seen: Seen<SavedRoutine>,
  routine: Routine,
) -> Outcome {
  claim if succeeds {
    db.saved_usual_days(tx.user_id) is some(saved)
      and (every weekday: Weekday { saved.since.has(weekday) == routine.weekdays.has(weekday) })
      and every kind: Equipment { saved.needs.has(kind) == routine.needs.has(kind) }
  }

  claim state.does_no_harm(old db, db, tx.user_id, db.today(tx))

  today = db.today(tx)
  seen.check_unchanged(SavedRoutine(db, user, today))
  booked = db.save_usual_days(tx, routine.weekdays, equipment.in_order(routine.needs))
  Outcome {
    booked,
    missed: db.open_dates_after(today).count(date => db.own_miss(user, date) is not none),
    unmet: db.own_usual_dates(user, today).count(date => db.has_own_unmet_needs(user, date)),
  }
}
