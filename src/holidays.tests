// A scene starts on Monday, March 1, so the last date within reach is April 26.
import server/scenarios { TestClient, kill, start, wait }
import ./days
import ./main { play }
import ./office
import ./usual_days { Outcome }
import ./helpers/accounts { invited, signed_in }
import ./helpers/dates { day, march, monday, saturday, set_clock, tuesday }
import ./helpers/floors { plain_desks }
import ./helpers/requests {
  adding_holiday, booking, canceling, refusal, removing_holiday, save_usual, set_calendar,
}
import ./helpers/summaries { booked_days, missed_days, who_sits }

with scenarios

fn listed(manager: TestClient) -> List<Text> {
  manager.send(Server.holidays.upcoming()).map(holiday => "{holiday.date} {holiday.name}")
}

// ## Adding and removing

test "holidays from today to 730 days ahead are listed in date order, and any other is refused" {
  play(() => {
    (admin, ann) = (signed_in("admin"), invited("ann"))
    expect listed(admin) == []
    admin.send(adding_holiday(day("2029-02-28"), "Last"))
    admin.send(adding_holiday(saturday, "Weekend"))
    admin.send(adding_holiday(monday, "Today"))

    expect refusal(admin, adding_holiday(day(each("2027-02-26", "2027-02-28", "0000-01-01"))))
      == "That day has already passed."
    for date in [day("2029-03-01"), day("9999-12-31")] {
      expect refusal(admin, adding_holiday(date)) == "A holiday can be up to 730 days ahead."
    }

    expect refusal(admin, adding_holiday(saturday)) == "That day is already a holiday."
    for call in [adding_holiday(tuesday), removing_holiday(saturday, "Weekend")] {
      expect ann.send(call) fails e and e.kind is :forbidden
    }

    expect listed(admin) == ["2027-03-01 Today", "2027-03-06 Weekend", "2029-02-28 Last"]
  })
}

test "a holiday's name has up to 40 characters, and isn't blank" {
  play(() => {
    admin = signed_in("admin")
    for name in [Text(""), "   ", "\u{3000}", "x".repeat(41)] {
      reply = admin.post("/_calls/holidays/add", `{"date":"2027-03-02","name":"` + name + `"}`)
      expect reply.status() == 400 and reply.body.contains("Enter a name of up to 40 characters.")
    }

    admin.send(adding_holiday(tuesday, "é".repeat(40)))
    expect listed(admin) == ["2027-03-02 {"é".repeat(40)}"]
  })
}

test "a holiday can be removed until it has passed, by the office's time zone" {
  play(() => {
    admin = signed_in("admin")
    admin.send(adding_holiday(tuesday, "Moving day"))
    set_calendar(time_zone: "America/New_York")
    kill()
    has_passed = each(false, true)
    set_clock(march(3), if has_passed { 5h } else { 4h })
    start([])
    if has_passed {
      expect refusal(admin, removing_holiday(tuesday, "Moving day"))
        == "That holiday has already passed."
    } else {
      expect listed(admin) == ["2027-03-02 Moving day"]
      admin.send(removing_holiday(tuesday, "Moving day"))
    }

    expect listed(admin) == []
  })
}

test "a new time zone is refused while it would end or reopen a holiday" {
  play(() => {
    admin = signed_in("admin")
    set_clock(monday, 13h)
    admin.send(adding_holiday(monday))
    why = "It's a different date there right now, which would end or reopen a holiday. Try again at another time of day."
    expect set_calendar(time_zone: "Pacific/Kiritimati") fails e and e.message == why
    expect admin.send(Server.office.settings()).time_zone == "UTC"

    set_clock(tuesday, 1h)
    expect set_calendar(time_zone: "America/New_York") fails e and e.message == why
    set_clock(tuesday, 6h)
    set_calendar(time_zone: "America/New_York")
    expect admin.send(Server.days.seating(monday)).holiday_name == "Good Friday"
    expect refusal(admin, removing_holiday(monday)) == "That holiday has already passed."
  })
}

test "a screen that's behind can't remove a holiday that has taken another's place" {
  play(() => {
    admin = signed_in("admin")
    admin.send(adding_holiday(tuesday))
    for _ in 0..2 { admin.send(removing_holiday(tuesday)) }
    admin.send(adding_holiday(tuesday, "Moving day"))
    expect admin.send(removing_holiday(tuesday)) fails e and e.code == "changed_elsewhere"
    expect listed(admin) == ["2027-03-02 Moving day"]
  })
}

test "a date that's booked can't be a holiday until everyone has canceled it" {
  play(() => {
    (_, admin, ann, bo) = (plain_desks(2), signed_in("admin"), invited("ann"), invited("bo"))
    _ = save_usual(ann, [5])
    bo.send(booking(march(26)))
    expect refusal(admin, adding_holiday(march(26)))
      == "2 people have booked March 26. Ask them to cancel it first."
    expect who_sits(ann, march(26)) == "ann:1 bo:2" and listed(admin) == []

    bo.send(canceling(march(26)))
    expect refusal(admin, adding_holiday(march(26)))
      == "1 person has booked March 26. Ask them to cancel it first."
    ann.send(canceling(march(26)))
    admin.send(adding_holiday(march(26)))
    expect booked_days(ann) == "3/5 3/12 3/19 4/2 4/9 4/16 4/23"
  })
}

// ## Booking

test "nobody can book a holiday until it's removed, and then only if its weekday is open" {
  play(() => {
    (desk_ids, admin, ann) = (plain_desks(2), signed_in("admin"), invited("ann"))
    dates = [monday, saturday, march(26), day("2027-05-03")]
    for date in dates {
      admin.send(adding_holiday(date))
      expect refusal(ann, booking(date)) == "The office is closed that day."
      expect refusal(admin, booking(date, pin: desk_ids[0])) == "The office is closed that day."
    }

    for date in [march(25), day("2027-04-02")] { ann.send(booking(date)) }
    for date in dates { admin.send(removing_holiday(date)) }
    expect dates.map(date => refusal(ann, booking(date)) else "booked")
      == ["booked", "The office is closed that day.", "booked", "You can book up to 8 weeks ahead."]
  })
}

// ## Usual days

test "saving usual days skips a holiday, and doesn't miss it" {
  play(() => {
    (_, ann) = (plain_desks(2), invited("ann"))
    signed_in("admin").send(adding_holiday(march(26)))
    expect save_usual(ann, [5]) == Outcome { booked: 7, missed: 0 }
    expect booked_days(ann) == "3/5 3/12 3/19 4/2 4/9 4/16 4/23" and missed_days(ann) == []
  })
}

test "a holiday is skipped when it comes within reach, even after a restart" {
  play(() => {
    (_, ann) = (plain_desks(2), invited("ann"))
    _ = save_usual(ann, [1])
    signed_in("admin").send(adding_holiday(day("2027-05-03"), "May Day"))
    kill()
    start([])
    for date in [march(8), march(15)] {
      set_clock(date, 0s)
      wait(5m)
    }

    expect booked_days(ann) == "3/15 3/22 3/29 4/5 4/12 4/19 4/26 5/10" and missed_days(ann) == []
  })
}

test "usual days try a holiday that's removed within five minutes, in their usual order" {
  play(() => {
    (_, admin, ann, bo) = (plain_desks(1), signed_in("admin"), invited("ann"), invited("bo"))
    admin.send(adding_holiday(march(26)))
    _ = save_usual(bo, [5])
    expect save_usual(ann, [5]) == Outcome { booked: 0, missed: 7 }
    admin.send(removing_holiday(march(26)))
    wait(5m)
    expect booked_days(bo) == "3/5 3/12 3/19 3/26 4/2 4/9 4/16 4/23" and booked_days(ann) == ""
    expect missed_days(ann).size == 8
      and missed_days(ann)[3] == "3/26 Every desk is taken that day."
  })
}

test "a date isn't missed while it's a holiday, and afterwards is tried unless you canceled it" {
  play(() => {
    (_, admin, ann, bo) = (plain_desks(1), signed_in("admin"), invited("ann"), invited("bo"))
    _ = (save_usual(bo, [5]), save_usual(ann, [5]))
    bo.send(canceling(march(26)))
    admin.send(adding_holiday(march(26)))
    expect missed_days(bo) == [] and missed_days(ann).size == 7
    expect save_usual(bo, [5]) == Outcome { booked: 0, missed: 0 }

    // Ann's other Fridays aren't tried again, though one of them is now free.
    bo.send(canceling(march(19)))
    admin.send(removing_holiday(march(26)))
    wait(5m)
    expect booked_days(ann) == "3/26" and missed_days(ann).size == 7
    expect missed_days(bo) == ["3/19 You canceled this day.", "3/26 You canceled this day."]
  })
}

test "usual days don't book a removed holiday that's today, or on a closed weekday" {
  play(() => {
    (_, admin, ann) = (plain_desks(1), signed_in("admin"), invited("ann"))
    for date in [tuesday, saturday] { admin.send(adding_holiday(date)) }
    _ = save_usual(ann, [2, 6])
    set_clock(tuesday, 8h)
    for date in [tuesday, saturday] { admin.send(removing_holiday(date)) }
    wait(5m)
    expect booked_days(ann) == "3/9 3/16 3/23 3/30 4/6 4/13 4/20 4/27" and missed_days(ann) == []
  })
}
