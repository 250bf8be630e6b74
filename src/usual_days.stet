// The weekdays on which you're booked without asking each time. As with bookings, none of these
// takes a person's id.
import server/backend { Tx, User }
import ../share/equipment { Equipment }
import ./calendar { Weekday }
import ./state { State }

pub data Routine { weekdays: List<Weekday> = [], needs: List<Equipment> = [] }

pub data Outcome { booked: Int }

export query mine(user: User, db: State) -> Routine {
  usual = db.own_usual_days(user) else return Routine {}
  Routine { weekdays: usual.since.keys().sorted(), needs: usual.needs }
}

export mutation save(_: User, edit db: State, edit tx: Tx, routine: Routine) -> Outcome {
  Outcome { booked: db.save_usual_days(tx, routine.weekdays, equipment.in_order(routine.needs)) }
}
