// A scene starts on Monday, March 1, so the last date within reach is April 26.
import calls { Edit, Seen }
import server/scenarios { TestClient, kill, move_clock, start, wait }
import ./bookings { Choice }
import ./days
import ./main { play }
import ./people
import ./weeks
import ./helpers/accounts { invited, invited_with_id, signed_in }
import ./helpers/dates { april_27, day, march, monday, set_clock, thursday, tuesday }
import ./helpers/floors { add_desk, plain_desks }
import ./helpers/requests { booking, canceling, save_usual, saving, set_calendar }
import ./helpers/sample
import ./helpers/summaries { booked_days, missed_days, who_sits }

with scenarios

test "saving books each usual date from tomorrow to the limit, with the needs that were saved" {
  play(() => {
    sample.Office { ann, bo, .. } = sample.small_office()
    expect save_usual(ann, [4, 1, 4], [:standing]) == Outcome { booked: 16 }
    expect ann.send(Server.usual_days.mine()).routine
      == Routine { weekdays: [1, 4], needs: [:standing] }
    expect booked_days(ann)
      == "3/4 3/8 3/11 3/15 3/18 3/22 3/25 3/29 4/1 4/5 4/8 4/12 4/15 4/19 4/22 4/26"
    for mine in ann.send(Server.bookings.upcoming()) {
      expect mine.desk_name == "6" and mine.choice == Choice { needs: [:standing] }
    }

    week = bo.send(Server.weeks.overview(thursday))
    expect week.days.map(it => it.teammates_in.map(person => person.name).join(" "))
      == ["", "", "", "ann", ""]
  })
}

test "usual days seat you with your team" {
  play(() => {
    sample.Office { ed, flo, .. } = sample.small_office()
    _ = (save_usual(ed, [2]), save_usual(flo, [2], [:standing]))
    for date in [tuesday, day("2027-04-20")] { expect who_sits(ed, date) == "ed:5 flo:6" }
  })
}

test "usual days don't alter the ticks for your next booking by hand" {
  play(() => {
    ann = sample.small_office().ann
    ann.send(booking(monday, [:monitor]))
    _ = save_usual(ann, [2], [:standing])
    expect ann.send(Server.days.seating(thursday)).my_last_needs == [:monitor]
  })
}

test "a day stops being usual when its needs or pin are changed by hand, even if that's undone" {
  play(() => {
    office = sample.small_office()
    ann = copy office.ann
    _ = save_usual(ann, [2])
    (ticked, pinned) = (Choice { needs: [:monitor] }, Choice { pinned_desk_id: office.desk(3) })
    _ = ann.send(Server.bookings.change(march(2), Edit.of(Choice {}, Choice {})))
    _ = ann.send(Server.bookings.change(march(9), Edit.of(Choice {}, ticked)))
    _ = ann.send(Server.bookings.change(march(16), Edit.of(Choice {}, pinned)))
    _ = ann.send(Server.bookings.change(march(16), Edit.of(pinned, Choice {})))
    _ = save_usual(ann, [2])
    expect booked_days(ann) == "3/2 3/9h 3/16h 3/23 3/30 4/6 4/13 4/20"
  })
}

test "a refused date is listed, and is tried again only when you save" {
  play(() => {
    (desk_ids, ann, bo, cy) = (plain_desks(2), invited("ann"), invited("bo"), invited("cy"))
    ann.send(booking(march(9), pin: desk_ids[1]))
    for person in [bo, cy] { person.send(booking(march(16))) }
    expect save_usual(ann, [2]) == Outcome { booked: 6, missed: 1 }
    expect booked_days(ann) == "3/2 3/9h 3/23 3/30 4/6 4/13 4/20"
    expect who_sits(ann, march(9)) == "ann:2*"

    bo.send(canceling(march(16)))
    wait(24h)
    expect missed_days(ann) == ["3/16 Every desk is taken that day."]
    expect who_sits(ann, march(16)) == "cy:2"
    expect save_usual(ann, [2]) == Outcome { booked: 1 }
    expect who_sits(ann, march(16)) == "ann:1 cy:2" and missed_days(ann) == []
  })
}

test "a date that you canceled stays canceled, however it was booked, until you book it by hand" {
  play(() => {
    (_, ann) = (plain_desks(2), invited("ann"))
    for date in [march(9), march(10)] {
      ann.send(booking(date))
      ann.send(canceling(date))
    }

    expect missed_days(ann) == []
    expect save_usual(ann, [2]) == Outcome { booked: 7, missed: 1 }
    ann.send(canceling(march(23)))
    expect save_usual(ann, [2]) == Outcome { booked: 0, missed: 2 }
    expect missed_days(ann) == ["3/9 You canceled this day.", "3/23 You canceled this day."]
    ann.send(booking(march(9)))
    expect booked_days(ann) == "3/2 3/9h 3/16 3/30 4/6 4/13 4/20"
    expect missed_days(ann) == ["3/23 You canceled this day."]
  })
}

test "a missed date is listed on the day itself, and not after" {
  play(() => {
    (_, ann) = (plain_desks(1), invited("ann"))
    expect save_usual(ann, [2, 6], [:dock]) == Outcome { booked: 0, missed: 8 }
    wait(24h)
    expect missed_days(ann)[0] == "3/2 No desk in the office has everything you ticked."
    wait(24h)
    expect missed_days(ann)[0] == "3/9 No desk in the office has everything you ticked."
  })
}

// ## Changing

test "a dropped weekday's dates come back with it, apart from one that you canceled" {
  play(() => {
    (_, ann) = (plain_desks(2), invited("ann"))
    _ = save_usual(ann, [2])
    ann.send(canceling(march(23)))
    _ = (save_usual(ann, [2]), save_usual(ann, []))
    expect booked_days(ann) == "" and missed_days(ann) == []
    _ = save_usual(ann, [2])
    kill()
    start([])
    wait(5m)
    expect booked_days(ann) == "3/2 3/9 3/16 3/30 4/6 4/13 4/20"
    expect missed_days(ann) == ["3/23 You canceled this day."]

    ann.send(booking(march(23)))
    expect booked_days(ann) == "3/2 3/9 3/16 3/23h 3/30 4/6 4/13 4/20" and missed_days(ann) == []
  })
}

// Gives each booking's desk and needs, and whether it's said to lack the new needs.
fn desks_and_needs(client: TestClient) -> List<(Text, List<Equipment>, Bool)> {
  client.send(Server.bookings.upcoming())
    .map(it => (it.desk_name, it.choice.needs, it.has_unmet_needs))
}

test "new needs apply wherever they can be met, and the next save tries the rest again" {
  play(() => {
    (admin, ann, bo) = (signed_in("admin"), invited("ann"), invited("bo"))
    _ = (add_desk(admin, 1), add_desk(admin, 2, [:standing]))
    bo.send(booking(march(9), [:standing]))
    _ = save_usual(ann, [2])
    expect save_usual(ann, [2], [:standing]) == Outcome { booked: 0, unmet: 1 }
    standing: (Text, List<Equipment>, Bool) = ("2", [:standing], false)
    expect desks_and_needs(ann).count(it => it == standing) == 7
    expect desks_and_needs(ann)[1] == ("1", [], true)
    expect who_sits(ann, march(9)) == "ann:1 bo:2" and missed_days(ann) == []

    bo.send(Server.bookings.cancel(march(9), Seen.of(Choice { needs: [:standing] })))
    wait(5m)
    expect desks_and_needs(ann)[1] == ("1", [], true)
    expect save_usual(ann, [2], [:standing]) == Outcome { booked: 0 }
    expect desks_and_needs(ann) == List.filled(8, standing)
  })
}

test "new needs leave today alone, and a day that was booked by hand" {
  play(() => {
    ann = invited("ann")
    _ = add_desk(signed_in("admin"), 1, [:dock])
    ann.send(booking(march(9)))
    _ = save_usual(ann, [2])
    wait(24h)
    _ = save_usual(ann, [2], [:dock])
    expect desks_and_needs(ann)[..3] == [("1", [], false), ("1", [], false), ("1", [:dock], false)]
  })
}

test "a save from a screen that's behind changes nothing" {
  play(() => {
    (_, ann) = (plain_desks(1), invited("ann"))
    _ = save_usual(ann, [2])
    late = saving(ann, [])
    if each(true, false) { _ = save_usual(ann, [2, 5]) } else { wait(24h) }
    before = booked_days(ann)
    expect ann.send(late) fails e and e.code == "changed_elsewhere"
    expect booked_days(ann) == before
  })
}

// ## Staying booked

test "a date is booked within five minutes of the office's midnight, and not before" {
  play(() => {
    sample.Office { ann, bo, .. } = sample.small_office()
    (time_zone, midnight) = each(("UTC", 0h), ("America/New_York", 5h), ("Asia/Kathmandu", -345m))
    set_calendar(time_zone: time_zone)
    _ = save_usual(ann, [1, 4], [:standing])
    set_clock(thursday, midnight - 2m)
    wait(110s)
    expect who_sits(bo, day("2027-04-29")) == ""
    wait(5m)
    expect who_sits(bo, day("2027-04-29")) == "ann:6"
  })
}

test "a server that was off catches up, and whoever has had the weekday for longest goes first" {
  play(() => {
    (_, ann, bo) = (plain_desks(1), invited("ann"), invited("bo"))
    _ = save_usual(bo, [2])
    expect save_usual(ann, [2]) == Outcome { booked: 0, missed: 8 }
    _ = save_usual(bo, [2, 5])
    kill()
    set_clock(march(10), 12h)
    start([])
    wait(5m)
    expect booked_days(bo).ends_with("4/20 4/23 4/27 4/30 5/4") and booked_days(ann) == ""
    dates = ["3/16", "3/23", "3/30", "4/6", "4/13", "4/20", "4/27", "5/4"]
    expect missed_days(ann) == dates.map(date => "{date} Every desk is taken that day.")
  })
}

test "after months off, the server catches up on all eight weeks from tomorrow, within five minutes" {
  play(() => {
    every_day: List<Weekday> = [1, 2, 3, 4, 5, 6, 7]
    set_calendar(every_day)
    _ = (plain_desks(1), save_usual(invited("ann"), every_day))
    kill()
    set_clock(day("2027-06-01"), 6h)
    start([])
    wait(5m)
    dates = signed_in("ann").send(Server.bookings.upcoming()).map(it => it.date)
    expect dates == day("2027-06-02").through(day("2027-07-27"))
  })
}

test "new needs keep your place, and a break loses it, even if the clock goes back" {
  play(() => {
    (ann, bo) = (invited("ann"), invited("bo"))
    _ = add_desk(signed_in("admin"), 1, [:dock])
    _ = (save_usual(bo, [2]), save_usual(ann, [2]))
    move_clock(-1h)
    has_break = each(false, true)
    if has_break { _ = save_usual(bo, [3]) }
    _ = save_usual(bo, [2], [:dock])
    wait(24h)
    expect who_sits(ann, april_27) == if has_break { "ann:1" } else { "bo:1" }
  })
}

test "saving just after midnight, or just after a weekday reopens, doesn't jump the line" {
  play(() => {
    (_, ann, bo) = (plain_desks(1), invited("ann"), invited("bo"))
    _ = save_usual(bo, [2])
    was_closed = each(false, true)
    if was_closed { set_calendar([1]) }
    set_clock(tuesday, 1s)
    if was_closed {
      wait(10s)
      set_calendar()
    }

    expect who_sits(ann, april_27) == ""
    expect save_usual(ann, [2]) == Outcome { booked: 0, missed: 8 }
    expect who_sits(ann, april_27) == "bo:1"
  })
}

test "dates are still booked after a clock that jumped ahead is put right" {
  play(() => {
    (_, ann) = (plain_desks(1), invited("ann"))
    move_clock(240h)
    wait(2m)
    move_clock(-240h)
    _ = save_usual(ann, [2])
    set_clock(tuesday, 0s)
    wait(5m)
    expect who_sits(ann, april_27) == "ann:1"
  })
}

test "a crash or a bad disk at midnight only delays the booking" {
  set_time_limit(2m)
  play(() => {
    (_, ann, bo) = (plain_desks(1), invited("ann"), invited("bo"))
    _ = (save_usual(bo, [2]), save_usual(ann, [2]))
    simulate(() => {
      set_clock(tuesday, 0s)
      wait(3s)
    })

    wait(2m)
    expect who_sits(ann, april_27) == "bo:1"
    expect missed_days(ann).last() == "4/27 Every desk is taken that day."
  })
}

// ## The office

test "nothing new is booked on a closed weekday until it reopens" {
  play(() => {
    (_, ann) = (plain_desks(2), invited("ann"))
    _ = save_usual(ann, [2])
    set_calendar([1, 3, 4, 5])
    wait(24h)
    expect booked_days(ann) == "3/2 3/9 3/16 3/23 3/30 4/6 4/13 4/20" and missed_days(ann) == []
    wait(24h)
    set_calendar()
    wait(5m)
    expect booked_days(ann) == "3/9 3/16 3/23 3/30 4/6 4/13 4/20 4/27"
  })
}

test "reopening a weekday retries a refused date only if you've saved since" {
  play(() => {
    (_, ann, bo) = (plain_desks(1), invited("ann"), invited("bo"))
    bo.send(booking(march(9)))
    _ = save_usual(ann, [2])
    set_calendar([1])
    bo.send(canceling(march(9)))
    has_saved = each(false, true)
    if has_saved { expect save_usual(ann, [2]) == Outcome { booked: 0 } }
    expect missed_days(ann) == ["3/9 Every desk is taken that day."]
    set_calendar()
    wait(5m)
    expect who_sits(ann, march(9)) == if has_saved { "ann:1" } else { "" }
  })
}

test "disabling an account ends its usual days, but what it canceled stays canceled" {
  play(() => {
    (_, admin, (before, ann_id)) = (plain_desks(2), signed_in("admin"), invited_with_id("ann"))
    _ = save_usual(before, [2])
    before.send(canceling(march(23)))
    for is_disabled in [true, false] { admin.send(Server.people.set_disabled(ann_id, is_disabled)) }
    ann = signed_in("ann")
    for date in [tuesday, march(9)] {
      set_clock(date, 0s)
      wait(5m)
      expect ann.send(Server.usual_days.mine()) == SavedRoutine {}
      expect booked_days(ann) == "" and missed_days(ann) == []
    }

    _ = save_usual(ann, [2])
    expect missed_days(ann) == ["3/23 You canceled this day."]
  })
}
