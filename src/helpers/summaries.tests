// What the server shows someone, in short texts that a test can compare.
import time { Date }
import server/scenarios { TestClient }
import ../bookings
import ../days
import ../desks
import ../usual_days

// Lists who is at which desk, as in "ann:1 bo:2*", where a star is a pin.
pub fn who_sits(client: TestClient, date: Date) -> Text {
  names = Map.of(client.send(Server.desks.list()), desk => (desk.id, desk.details.name))
  seats = client.send(Server.days.seating(date)).seats.map(seat => {
    "{seat.name}:{names.get(seat.desk_id) else "gone"}{if seat.is_pinned { "*" } else { "" }}"
  })

  seats.join(" ")
}

// Lists someone's bookings, as in "3/2 3/9h", where an h is a day that isn't marked "Usual".
pub fn booked_days(client: TestClient) -> Text {
  upcoming = client.send(Server.bookings.upcoming())
  upcoming.map(it => "{it.date.month}/{it.date.day}{if it.is_usual { "" } else { "h" }}").join(" ")
}

pub fn missed_days(client: TestClient) -> List<Text> {
  client.send(Server.usual_days.missed()).map(it => "{it.date.month}/{it.date.day} {it.reason}")
}
