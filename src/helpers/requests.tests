// What people ask of the server. A helper whose name ends in -ing returns a call for a client to
// send, as a screen that's up to date would make it.
import calls { Edit, ExportCall, Seen }
import time { Date }
import server/scenarios { TestClient }
import ../../share/equipment { Equipment }
import ../bookings { Choice }
import ../calendar { Weekday }
import ../holidays { Holiday, HolidayName }
import ../office { Settings }
import ../usual_days { Outcome, Routine }
import ./accounts { signed_in }

// Returns what the person is told, or none if the call succeeds.
pub fn refusal<T: Owned>(client: TestClient, call: ExportCall<T>) -> Text? {
  _ = client.send(call) catch error { return error.message }
  none
}

pub fn booking(date: Date, needs: List<Equipment> = [], pin: Text? = none) -> ExportCall<()> {
  Server.bookings.book(date, Choice { needs, pinned_desk_id: pin })
}

// This is for a booking with nothing ticked or pinned.
pub fn canceling(date: Date) -> ExportCall<()> { Server.bookings.cancel(date, Seen.of(Choice {})) }

pub fn saving(
  client: TestClient,
  weekdays: List<Weekday>,
  needs: List<Equipment> = [],
) -> ExportCall<Outcome> {
  Server.usual_days.save(Seen.of(client.send(Server.usual_days.mine())), Routine {
    weekdays,
    needs,
  })
}

pub fn save_usual(
  client: TestClient,
  weekdays: List<Weekday>,
  needs: List<Equipment> = [],
) -> Outcome {
  client.send(saving(client, weekdays, needs))
}

pub fn adding_holiday(date: Date, name: HolidayName = "Good Friday") -> ExportCall<()> {
  Server.holidays.add(date, name)
}

pub fn removing_holiday(date: Date, name: HolidayName = "Good Friday") -> ExportCall<()> {
  Server.holidays.remove(Seen.of(Holiday { date, name }))
}

// The admin makes this change, which fails if it's refused.
pub fn set_calendar(open_days: List<Weekday> = [1, 2, 3, 4, 5], time_zone: Text = "UTC") {
  admin = signed_in("admin")
  saved = admin.send(Server.office.settings())
  _ = admin.send(Server.office.update(Edit.of(saved, Settings { time_zone, open_days })))
}
