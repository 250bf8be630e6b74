// Requests that arrive together, and want the same desk.
import calls { Edit, Seen }
import tasks
import server/scenarios { set_disk_fault, wait }
import ../share/grid { Square }
import ./bookings { Choice }
import ./days
import ./desks { Details }
import ./main { play }
import ./people
import ./helpers/accounts { invited, invited_with_id, signed_in }
import ./helpers/dates { april_27, set_clock, tuesday }
import ./helpers/floors { add_desk, desk_named, plain_desks }
import ./helpers/requests {
  adding_holiday, booking, canceling, refusal, removing_holiday, save_usual, saving,
}
import ./helpers/sample
import ./helpers/summaries { missed_days, who_sits }

with scenarios

const long_head_start = 10s

// Returns what each racer is told, or none if they succeed.
//
// One simulation of a whole server gets under 20 orders, however short it is. So this makes one for
// each racer that might lead, and for each head start. On the slow disk, the others arrive when the
// leader's change has been decided, but isn't saved yet.
fn race(count: Int, send: concurrent fn(Int) -> Text?) -> List<Text?> {
  leader = each(0..count)
  (head_start, is_disk_slow) =
    each((0ms, false), (1ms, false), (20ms, true), (long_head_start, false))
  if is_disk_slow { set_disk_fault(:slow(200ms)) }
  answers = simulate(only: [], () => tasks.map_index(count, racer => {
    if racer != leader and head_start > 0ms { wait(head_start) }
    send(racer)
  }))

  if head_start == long_head_start { expect answers[leader] is none }  // So each ending is tried.
  answers
}

const no_room = "That would leave someone without a suitable desk on March 2."
const is_pinned = "ann has pinned this desk for March 2. Ask them to unpin it first."

test "two people race for the only desk, and exactly one is confirmed" {
  play(() => {
    racers = [signed_in("admin"), invited("ann")]
    _ = add_desk(racers[0], 1)
    answers = race(2, i => refusal(racers[i], booking(tuesday)))
    expect answers.filter_map(answer => answer) == ["Every desk is taken that day."]
    expect who_sits(racers[0], tuesday) == if answers[0] is none { "Admin:1" } else { "ann:1" }
  })
}

test "four people race for the last standing desk, and exactly one is confirmed" {
  set_time_limit(2m)
  play(() => {
    manager = signed_in("admin")
    standing = add_desk(manager, 1, [:standing])
    for column in 2..=5 { _ = add_desk(manager, column) }
    names = ["ann", "bo", "cy", "di"]
    racers = names.map(name => invited(name))
    answers = race(racers.size, i => {
      pin = if i == 0 { some(standing) } else { none }
      refusal(racers[i], booking(tuesday, [:standing], pin))
    })

    expect answers.count(answer => answer is none) == 1
    expect answers[0] is none
      | some("That desk is needed by someone who can't be seated anywhere else.")
    expect answers[1..].all(
      it => it is none | some("Every desk with what you need is taken that day.")
    )
    winner = names[answers.find(none) else never]
    expect who_sits(manager, tuesday) == if winner == "ann" { "ann:1*" } else { "{winner}:1" }
  })
}

test "a booking races the removal or stripping of the last suitable desk, and only one succeeds" {
  set_time_limit(2m)
  play(() => {
    (manager, ann) = (signed_in("admin"), invited("ann"))
    _ = (add_desk(manager, 1, [:standing]), add_desk(manager, 2))
    (seen, is_removal) = (desk_named(manager, "1"), each(true, false))
    stripping = Edit.of(seen.details, Details { name: "1", equipment: [] })
    answers = race(2, racer => match racer {
      0 => refusal(ann, booking(tuesday, [:standing]))
      _ if is_removal => refusal(manager, Server.desks.remove(Seen.of(seen)))
      else => refusal(manager, Server.desks.update(seen.id, stripping))
    })

    is_kept = manager.send(Server.desks.list()).has(seen)
    if answers[0] is none {
      expect answers[1] == no_room and is_kept and who_sits(ann, tuesday) == "ann:1"
    } else {
      expect answers[0] == "No desk in the office has everything you ticked."
      expect answers[1] is none and not is_kept and who_sits(ann, tuesday) == ""
    }
  })
}

test "a booking races the removal of a desk, and both succeed if another would do" {
  play(() => {
    (manager, ann) = (signed_in("admin"), invited("ann"))
    _ = (add_desk(manager, 1, [:standing]), add_desk(manager, 2))
    _ = add_desk(manager, 3, [:dock, :standing])
    removal = Server.desks.remove(Seen.of(desk_named(manager, "1")))
    answers = race(2, racer => {
      if racer == 0 {
        refusal(ann, booking(tuesday, [:standing]))
      } else {
        refusal(manager, removal)
      }
    })

    expect answers.all(answer => answer is none) and who_sits(ann, tuesday) == "ann:3"
  })
}

test "a pin races the removal of its desk, and only one succeeds" {
  play(() => {
    (manager, ann) = (signed_in("admin"), invited("ann"))
    (id, _) = (add_desk(manager, 1), add_desk(manager, 2))
    removal = Server.desks.remove(Seen.of(desk_named(manager, "1")))
    answers = race(2, racer => {
      if racer == 0 { refusal(ann, booking(tuesday, pin: id)) } else { refusal(manager, removal) }
    })

    desk_count = manager.send(Server.desks.list()).size
    if answers[0] is none {
      expect answers[1] == is_pinned and desk_count == 2 and who_sits(ann, tuesday) == "ann:1*"
    } else {
      expect answers[0] == "That desk has been removed."
      expect answers[1] is none and desk_count == 1 and who_sits(ann, tuesday) == ""
    }
  })
}

test "a pin races a move of its desk, which stays put if the pin came first" {
  play(() => {
    (manager, ann) = (signed_in("admin"), invited("ann"))
    id = add_desk(manager, 1)
    moving = Server.desks.move(id, Square { column: 5, row: 1 })
    answers = race(2, racer => {
      if racer == 0 { refusal(ann, booking(tuesday, pin: id)) } else { refusal(manager, moving) }
    })

    expect answers[0] is none and who_sits(ann, tuesday) == "ann:1*"
    column = desk_named(manager, "1").square.column
    expect if answers[1] is none { column == 5 } else { answers[1] == is_pinned and column == 1 }
  })
}

test "a booking races the disabling of its owner, and never leaves a desk blocked" {
  play(() => {
    (manager, (ann, ann_id)) = (signed_in("admin"), invited_with_id("ann"))
    _ = add_desk(manager, 1)
    disabling = Server.people.set_disabled(ann_id, true)
    answers = race(2, racer => {
      if racer == 1 { return refusal(manager, disabling) }
      ann.send(booking(tuesday)) catch error { return error.kind.name }
      none
    })

    expect answers[0] is none | some("signed_out")
    expect answers[1] is none and who_sits(manager, tuesday) == ""
  })
}

test "two people save the same weekday for the only desk, and one gets every date" {
  play(() => {
    (_, racers) = (plain_desks(1), [invited("ann"), invited("bo")])
    saves = racers.map(racer => saving(racer, [2]))
    expect race(2, i => refusal(racers[i], saves[i])).all(answer => answer is none)
    counts =
      racers.map(racer => (racer.send(Server.bookings.upcoming()).size, missed_days(racer).size))
    expect counts.sorted() == [(0, 8), (8, 0)]
  })
}

test "two saves race the midnight booking, and neither jumps the line" {
  set_time_limit(2m)
  play(() => {
    (_, first, racers) = (plain_desks(1), invited("cy"), [invited("ann"), invited("bo")])
    _ = save_usual(first, [2])
    saves = racers.map(racer => saving(racer, [2]))
    set_clock(tuesday, 0s)
    expect race(2, i => refusal(racers[i], saves[i])).all(answer => answer is none)
    expect who_sits(first, april_27) == "cy:1"
  })
}

test "a save races the disabling of its owner, and never leaves usual days running" {
  play(() => {
    (_, manager, (ann, ann_id)) = (plain_desks(1), signed_in("admin"), invited_with_id("ann"))
    (save, disabling) = (saving(ann, [2]), Server.people.set_disabled(ann_id, true))
    answers = race(2, racer => {
      if racer == 1 { return refusal(manager, disabling) }
      _ = ann.send(save) catch error { return error.kind.name }
      none
    })

    expect answers[0] is none | some("signed_out")
    set_clock(tuesday, 0s)
    wait(1m)
    expect answers[1] is none
      and who_sits(manager, tuesday) == ""
      and who_sits(manager, april_27) == ""
  })
}

test "a booking races a holiday on its date, and only one succeeds" {
  play(() => {
    (_, manager, ann) = (plain_desks(1), signed_in("admin"), invited("ann"))
    answers = race(2, racer => {
      if racer == 0 {
        refusal(ann, booking(tuesday))
      } else {
        refusal(manager, adding_holiday(tuesday))
      }
    })

    is_holiday = ann.send(Server.days.seating(tuesday)).holiday_name is not none
    if answers[0] is none {
      expect answers[1] == "1 person has booked March 2. Ask them to cancel it first."
      expect not is_holiday and who_sits(ann, tuesday) == "ann:1"
    } else {
      expect answers[0] == "The office is closed that day."
      expect answers[1] is none and is_holiday and who_sits(ann, tuesday) == ""
    }
  })
}

test "a save races the removal of a holiday, and doesn't jump the line" {
  play(() => {
    (_, manager, ann, bo) = (plain_desks(1), signed_in("admin"), invited("ann"), invited("bo"))
    manager.send(adding_holiday(tuesday))
    _ = save_usual(bo, [2])
    save = saving(ann, [2])
    answers = race(2, racer => {
      if racer == 0 { refusal(ann, save) } else { refusal(manager, removing_holiday(tuesday)) }
    })

    wait(1m)
    expect answers.all(answer => answer is none) and who_sits(ann, tuesday) == "bo:1"
    expect missed_days(ann)[0] == "3/2 Every desk is taken that day."
  })
}

test "a pin and a cancellation race a date's follow-up, and both hold" {
  play(() => {
    office = sample.small_office()
    for person in [office.ann, office.bo, office.ed, office.flo] { _ = save_usual(person, [2]) }

    // The job runs every half minute, and Tuesday's follow-up is due a second later.
    now = scenarios.checkpoint().at
    wait(Duration.from_ms(30_000 - now % 30_000) + each(990ms, 1s, 1010ms))
    pin = Edit.of(Choice {}, Choice { pinned_desk_id: office.desk(6) })
    answers = simulate(only: [], () => tasks.map_index(2, racer => {
      if racer == 0 {
        refusal(office.ann, Server.bookings.change(tuesday, pin))
      } else {
        refusal(office.ed, canceling(tuesday))
      }
    }))

    wait(1m)
    expect answers.all(answer => answer is none)
    expect who_sits(office.ann, tuesday).starts_with("ann:6* bo:5 flo:")
  })
}
