// These call the server directly, as anyone could.
import test_tabs { css }
import server/scenarios { anonymous, kill, start, wait }
import ./days
import ./main { play }
import ./weeks
import ./helpers/accounts { invited, signed_in }
import ./helpers/dates { day, march, monday, saturday, tuesday }
import ./helpers/floors { add_desk }
import ./helpers/requests { booking, canceling, refusal, set_calendar }
import ./helpers/sample
import ./helpers/summaries { who_sits }

with scenarios

test "someone who needs a desk gets it, and whoever had it keeps their day" {
  play(() => {
    (manager, ann, bo) = (signed_in("admin"), invited("ann"), invited("bo"))
    _ = (add_desk(manager, 1, [:standing]), add_desk(manager, 2, [:monitor, :dock]))
    ann.send(booking(tuesday))
    expect who_sits(ann, tuesday) == "ann:1"
    bo.send(booking(tuesday, [:standing]))
    expect who_sits(ann, tuesday) == "ann:2 bo:1"
    expect refusal(manager, booking(tuesday)) == "Every desk is taken that day."
  })
}

test "a pin holds against another pin and against a need, until it's given up" {
  play(() => {
    (manager, ann, bo) = (signed_in("admin"), invited("ann"), invited("bo"))
    (standing, _) = (add_desk(manager, 1, [:standing]), add_desk(manager, 2))
    ann.send(booking(tuesday, pin: standing))
    expect refusal(bo, booking(tuesday, pin: standing)) == "ann has pinned that desk."
    expect refusal(bo, booking(tuesday, [:standing]))
      == "Every desk with what you need is taken that day."
    expect who_sits(ann, tuesday) == "ann:1*"

    pinned = Choice { pinned_desk_id: standing }
    _ = ann.send(Server.bookings.change(tuesday, Edit.of(pinned, Choice {})))
    bo.send(booking(tuesday, [:standing]))
    expect refusal(ann, Server.bookings.change(tuesday, Edit.of(Choice {}, pinned)))
      == "That desk is needed by someone who can't be seated anywhere else."
    expect who_sits(ann, tuesday) == "ann:2 bo:1"
  })
}

test "someone else's unpinned desk can be pinned for a later day, but not for today" {
  play(() => {
    (manager, ann, bo) = (signed_in("admin"), invited("ann"), invited("bo"))
    (first, _) = (add_desk(manager, 1), add_desk(manager, 2))
    for date in [monday, tuesday] { ann.send(booking(date)) }
    expect refusal(bo, booking(monday, pin: first))
      == "ann has that desk today, and may already be sitting there."
    bo.send(booking(tuesday, pin: first))
    expect who_sits(ann, tuesday) == "ann:2 bo:1*"
  })
}

test "someone who takes a desk today by needing it can then untick that, and pin it" {
  play(() => {
    (manager, ann, bo) = (signed_in("admin"), invited("ann"), invited("bo"))
    (first, _) = (add_desk(manager, 1, [:standing]), add_desk(manager, 2, [:monitor, :dock]))
    ann.send(booking(monday))
    expect who_sits(ann, monday) == "ann:1"
    bo.send(booking(monday, [:standing]))
    expect who_sits(ann, monday) == "ann:2 bo:1"
    pinning = Edit.of(Choice { needs: [:standing] }, Choice { pinned_desk_id: first })
    _ = bo.send(Server.bookings.change(monday, pinning))
    expect who_sits(ann, monday) == "ann:2 bo:1*"
  })
}

test "a teammate's booking pulls you over on a later day, but not today" {
  play(() => {
    sample.Office { ed, flo, .. } = sample.small_office()
    for date in [monday, tuesday] {
      ed.send(booking(date))
      flo.send(booking(date, [:standing]))
    }

    expect who_sits(ed, monday) == "ed:3 flo:6" and who_sits(ed, tuesday) == "ed:5 flo:6"
  })
}

test "a booking that can't work is explained" {
  play(() => {
    (manager, ann) = (signed_in("admin"), invited("ann"))
    expect refusal(ann, booking(tuesday)) == "The office has no desks yet."
    desk = add_desk(manager, 1, [:monitor])
    expect refusal(ann, booking(saturday)) == "The office is closed that day."
    expect refusal(ann, booking(day("2027-04-27"))) == "You can book up to 8 weeks ahead."
    expect refusal(ann, booking(tuesday, [:monitor, :dock]))
      == "No desk in the office has everything you ticked."
    expect refusal(ann, booking(tuesday, [:dock], pin: desk))
      == "You ticked “Laptop dock”, which desk 1 doesn't offer."
    expect refusal(ann, booking(tuesday, pin: "")) == "That desk has been removed."
    ann.send(booking(tuesday))
    expect refusal(ann, booking(tuesday)) == "You've already booked that day."
  })
}

test "a booking on a weekday that has closed can be changed and canceled, but not made again" {
  play(() => {
    ann = sample.small_office().ann
    ann.send(booking(tuesday))
    set_calendar([1, 3, 4, 5])
    standing = Choice { needs: [:standing] }
    _ = ann.send(Server.bookings.change(tuesday, Edit.of(Choice {}, standing)))
    expect who_sits(ann, tuesday) == "ann:6"

    ann.send(Server.bookings.cancel(tuesday, Seen.of(standing)))
    expect refusal(ann, booking(tuesday)) == "The office is closed that day."
    expect ann.send(Server.weeks.overview(none)).days.map(it => it.date)
      == [march(1), march(3), march(4), march(5)]
  })
}

test "a day that has passed can't be booked, changed or canceled" {
  play(() => {
    (manager, ann) = (signed_in("admin"), invited("ann"))
    _ = (add_desk(manager, 1), add_desk(manager, 2))
    ann.send(booking(monday))
    wait(15h)
    passed = "That day has already passed."
    expect refusal(manager, booking(monday)) == passed
    expect refusal(ann, Server.bookings.change(monday, Edit.of(Choice {}, Choice {}))) == passed
    expect refusal(ann, Server.bookings.cancel(monday, Seen.of(Choice {}))) == passed
  })
}

test "nobody can change or cancel another's booking, not even a manager" {
  play(() => {
    (manager, ann) = (signed_in("admin"), invited("ann"))
    _ = add_desk(manager, 1, [:dock])
    ann.send(booking(tuesday))
    changing = Server.bookings.change(tuesday, Edit.of(Choice {}, Choice { needs: [:dock] }))
    manager.send(canceling(tuesday))
    expect refusal(manager, changing) == "You have no booking that day."
    expect anonymous().send(canceling(tuesday)) fails e and e.kind is :signed_out
    expect anonymous().send(Server.days.seating(tuesday)) fails e and e.kind is :signed_out
    expect who_sits(ann, tuesday) == "ann:1"

    // Nor can its owner, from a screen that's behind.
    _ = ann.send(changing)
    expect ann.send(canceling(tuesday)) fails e and e.code == "changed_elsewhere"
  })
}

test "a booking and the moves it causes are saved together, through crashes and lost replies" {
  set_time_limit(2m)
  play(() => {
    (manager, ann, bo) = (signed_in("admin"), invited("ann"), invited("bo"))
    (first, _) = (add_desk(manager, 1), add_desk(manager, 2))
    ann.send(booking(tuesday))
    same_call = bo.with_header("idempotency-key", "tuesday")
    _ = simulate(() => same_call.post_call(booking(tuesday, pin: first)))
    expect who_sits(ann, tuesday) is "ann:1" | "ann:2 bo:1*"
    same_call.send(booking(tuesday, pin: first))
    kill()
    start([])
    expect who_sits(ann, tuesday) == "ann:2 bo:1*"
  })
}

test "My days lists your own days from today on, in order, and cancels one" with test_tabs {
  play(() => {
    office = sample.small_office()
    office.ann.send(booking(day("2027-04-01"), [:monitor], pin: office.desk(2)))
    for date in [monday, tuesday] { office.ann.send(booking(date)) }
    office.bo.send(booking(day("2027-03-03")))
    wait(24h)

    tab = office.ann.open_tab("/my-days")
    expect tab.texts(css("li strong")) == ["Tuesday, Mar 2", "Thursday, Apr 1"]
    expect tab.texts(css("li small")) == ["No equipment", "Monitor"]
    expect tab.texts(css(".desk-link")) == ["Desk 3", "Desk 2 (pinned)"]
    expect not tab.is_visible("Manage")
    tab.click("Cancel Thursday, Apr 1")
    tab.click("Cancel the day")
    expect tab.texts(css("li strong")) == ["Tuesday, Mar 2"]
    tab.click("Seating")
    expect tab.address() == "/days/2027-03-02"
  })
}
