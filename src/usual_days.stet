// The weekdays on which you're booked without asking each time. As with bookings, none of these
// takes a person's id.
import time { Date }
import server/backend { Now, Tx, User }
import ../share/equipment { Equipment }
import ./calendar { Weekday }
import ./state { State }

pub data Routine { weekdays: List<Weekday> = [], needs: List<Equipment> = [] }

pub data MissedDay { key date: Date, reason: Text }
pub data Outcome { booked: Int, missed: Int = 0 }

export query mine(user: User, db: State) -> Routine {
  usual = db.own_usual_days(user) else return Routine {}
  Routine { weekdays: usual.since.keys().sorted(), needs: usual.needs }
}

export query missed(user: User, db: State, now: Now) -> List<MissedDay> {
  calendar.within_reach(db.calendar.today(now)).filter_map(date => {
    reason: Text = match try db.own_miss(user, date) {
      :canceled => "You canceled this day."
      :refused(no_room) => no_room.message
    }

    MissedDay { date, reason }
  })
}

export mutation save(user: User, edit db: State, edit tx: Tx, routine: Routine) -> Outcome {
  booked = db.save_usual_days(tx, routine.weekdays, equipment.in_order(routine.needs))
  open_dates = db.calendar.open_dates_after(db.today(tx))
  Outcome { booked, missed: open_dates.count(date => db.own_miss(user, date) is not none) }
}
