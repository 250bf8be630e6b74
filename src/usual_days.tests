// A scene starts on Monday, March 1, so the last date within reach is April 26.
import calls { Edit, ExportCall }
import time { Date }
import server/scenarios { TestClient }
import ./account { joined, signed_in }
import ./bookings { booking, Choice, who_sits }
import ./calendar { day, monday, thursday, tuesday }
import ./days
import ./desks { add_desk }
import ./main { play }
import ./sample
import ./weeks

with scenarios

pub fn march(number: Int) -> Date { day("2027-03-{number.zero_pad(2)}") }

// The call that a screen which is up to date would make.
pub fn saving(
  _client: TestClient,
  weekdays: List<Weekday>,
  needs: List<Equipment> = [],
) -> ExportCall<Outcome> {
  Server.usual_days.save(Routine { weekdays, needs })
}

pub fn save_usual(
  client: TestClient,
  weekdays: List<Weekday>,
  needs: List<Equipment> = [],
) -> Outcome {
  client.send(saving(client, weekdays, needs))
}

// Lists someone's bookings, as in "3/2 3/9h", where an h is a day that isn't marked "Usual".
pub fn booked_days(client: TestClient) -> Text {
  upcoming = client.send(Server.bookings.upcoming())
  upcoming.map(it => "{it.date.month}/{it.date.day}{if it.is_usual { "" } else { "h" }}").join(" ")
}

// Returns the desks' ids.
pub fn plain_desks(count: Int) -> List<Text> {
  admin = signed_in("admin")
  List.filled_by(count, position => add_desk(admin, position + 1))
}

test "saving books each usual date from tomorrow to the limit, with the needs that were saved" {
  play(() => {
    sample.Office { ann, bo, .. } = sample.small_office()
    expect save_usual(ann, [4, 1, 4], [:standing]) == Outcome { booked: 16 }
    expect ann.send(Server.usual_days.mine()) == Routine { weekdays: [1, 4], needs: [:standing] }
    expect booked_days(ann)
      == "3/4 3/8 3/11 3/15 3/18 3/22 3/25 3/29 4/1 4/5 4/8 4/12 4/15 4/19 4/22 4/26"
    for mine in ann.send(Server.bookings.upcoming()) {
      expect mine.desk_name == "6" and mine.choice == Choice { needs: [:standing] }
    }

    week = bo.send(Server.weeks.overview(thursday))
    expect week.days.map(it => it.teammates_in.map(person => person.name).join(" "))
      == ["", "", "", "ann", ""]
  })
}

test "usual days seat you with your team" {
  play(() => {
    sample.Office { ed, flo, .. } = sample.small_office()
    _ = (save_usual(ed, [2]), save_usual(flo, [2], [:standing]))
    for date in [tuesday, day("2027-04-20")] { expect who_sits(ed, date) == "ed:5 flo:6" }
  })
}

test "usual days don't alter the ticks for your next booking by hand" {
  play(() => {
    ann = sample.small_office().ann
    ann.send(booking(monday, [:monitor]))
    _ = save_usual(ann, [2], [:standing])
    expect ann.send(Server.days.seating(thursday)).my_last_needs == [:monitor]
  })
}

test "a day stops being usual when its needs or pin are changed by hand, even if that's undone" {
  play(() => {
    office = sample.small_office()
    ann = copy office.ann
    _ = save_usual(ann, [2])
    (ticked, pinned) = (Choice { needs: [:monitor] }, Choice { pinned_desk_id: office.desk(3) })
    _ = ann.send(Server.bookings.change(march(2), Edit.of(Choice {}, Choice {})))
    _ = ann.send(Server.bookings.change(march(9), Edit.of(Choice {}, ticked)))
    _ = ann.send(Server.bookings.change(march(16), Edit.of(Choice {}, pinned)))
    _ = ann.send(Server.bookings.change(march(16), Edit.of(pinned, Choice {})))
    _ = save_usual(ann, [2])
    expect booked_days(ann) == "3/2 3/9h 3/16h 3/23 3/30 4/6 4/13 4/20"
  })
}
