// What happens to people's bookings when a manager changes the office under them.
import calls { Edit, Seen }
import server/scenarios { wait }
import ./bookings { Choice }
import ./desks { Details }
import ./main { play }
import ./people
import ./teams
import ./helpers/accounts { invited, invited_with_id, signed_in }
import ./helpers/dates { monday, tuesday, wednesday }
import ./helpers/floors { add_desk, desk_named }
import ./helpers/requests { booking, refusal, set_calendar }
import ./helpers/summaries { who_sits }

test "when a desk goes, its people are moved on every day, unless one of them can't be"
    with scenarios {
  play(() => {
    (admin, ann) = (signed_in("admin"), invited("ann"))
    _ = (add_desk(admin, 1, [:dock]), add_desk(admin, 2, [:monitor]))
    ann.send(booking(monday))
    ann.send(booking(wednesday, [:dock]))
    seen = desk_named(admin, "1")
    stripping = Edit.of(seen.details, Details { name: "1", equipment: [] })
    no_room = "That would leave someone without a suitable desk on March 3."
    expect refusal(admin, Server.desks.remove(Seen.of(seen))) == no_room
    expect refusal(admin, Server.desks.update(seen.id, stripping)) == no_room
    expect who_sits(ann, monday) == "ann:1"

    _ = add_desk(admin, 3, [:monitor, :dock])
    _ = admin.send(Server.desks.update(seen.id, stripping))
    expect who_sits(ann, monday) == "ann:1" and who_sits(ann, wednesday) == "ann:3"
    admin.send(Server.desks.remove(Seen.of(desk_named(admin, "1"))))
    expect who_sits(ann, monday) == "ann:2"
  })
}

test "a pinned desk can't be moved, removed or stripped until its day has passed" with scenarios {
  play(() => {
    (admin, ann) = (signed_in("admin"), invited("ann"))
    (id, _) = (add_desk(admin, 1, [:dock]), add_desk(admin, 2, [:dock]))
    ann.send(booking(monday, [:dock], pin: id))
    seen = desk_named(admin, "1")
    pinned = "ann has pinned this desk for March 1. Ask them to unpin it first."
    expect refusal(admin, Server.desks.move(id, Square { column: 5, row: 5 })) == pinned
    expect refusal(admin, Server.desks.remove(Seen.of(seen))) == pinned
    stripping = Edit.of(seen.details, Details { name: "1", equipment: [] })
    expect refusal(admin, Server.desks.update(id, stripping))
      == "That would leave someone without a suitable desk on March 1."

    wait(15h)
    admin.send(Server.desks.remove(Seen.of(seen)))
    expect who_sits(ann, monday) == "ann:gone*"
  })
}

test "teammates are brought together by a new team, a new desk, a moved desk or a cancellation"
    with scenarios {
  play(() => {
    (admin, (ann, ann_id), (bo, bo_id)) =
      (signed_in("admin"), invited_with_id("ann"), invited_with_id("bo"))
    ids = [add_desk(admin, 1), add_desk(admin, 7), add_desk(admin, 9)]
    ann.send(booking(tuesday))
    bo.send(booking(tuesday, pin: ids[2]))
    expect who_sits(ann, tuesday) == "ann:1 bo:3*"

    design = admin.send(Server.teams.add("Design"))
    for id in [ann_id, bo_id] { admin.send(Server.teams.add_member(design, id)) }
    expect who_sits(ann, tuesday) == "ann:2 bo:3*"
    corner = admin.send(Server.desks.add(Square { column: 10, row: 2 }, []))
    expect who_sits(ann, tuesday) == "ann:4 bo:3*"
    admin.send(booking(tuesday, pin: corner))
    expect who_sits(ann, tuesday) == "Admin:4* ann:2 bo:3*"
    admin.send(Server.bookings.cancel(tuesday, Seen.of(Choice { pinned_desk_id: corner })))
    expect who_sits(ann, tuesday) == "ann:4 bo:3*"
    admin.send(Server.desks.move(ids[0], Square { column: 9, row: 2 }))
    expect who_sits(ann, tuesday) == "ann:1 bo:3*"
  })
}

test "disabling an account frees its days from today on, and nobody else's" with scenarios {
  play(() => {
    (admin, (ann, ann_id)) = (signed_in("admin"), invited_with_id("ann"))
    _ = (add_desk(admin, 1), add_desk(admin, 2))
    for date in [monday, tuesday, wednesday] { ann.send(booking(date)) }
    admin.send(booking(tuesday))
    wait(24h)
    admin.send(Server.people.set_disabled(ann_id, true))
    expect [monday, tuesday, wednesday].map(date => who_sits(admin, date))
      == ["ann:1", "Admin:2", ""]
  })
}

test "a new calendar doesn't take away a day that's booked" with scenarios {
  play(() => {
    (admin, ann) = (signed_in("admin"), invited("ann"))
    _ = (add_desk(admin, 1), add_desk(admin, 2))
    ann.send(booking(monday))
    wait(3h)
    expect set_calendar(time_zone: "Pacific/Auckland") fails e
      and e.message.starts_with("It's a different date there")
    set_calendar([2], "Europe/Paris")
    expect refusal(admin, booking(monday)) == "The office is closed that day."
    expect who_sits(ann, monday) == "ann:1"
  })
}
