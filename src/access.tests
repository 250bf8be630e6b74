import calls { Edit, Seen }
import server/access_test { Customer }
import server/scenarios { anonymous }
import server/two_worlds
import ./bookings { Choice }
import ./desks { Details }
import ./main { play }
import ./people
import ./usual_days
import ./helpers/accounts { invited, invited_with_id, signed_in }
import ./helpers/dates { tuesday }
import ./helpers/floors { add_desk, desk_named }
import ./helpers/requests { booking, canceling, refusal, save_usual, saving }

// This fails if a user can see or change what's another's, or use what's only for staff. It finds
// each export by itself. The list has what the whole office is meant to share.
test "each route keeps users apart" with scenarios {
  set_time_limit(5m)
  access_test.run(play, set_up_users, [
    :shared("/_calls/account/join"),
    :shared("/_calls/reset/*"),
    :shared("/_calls/desks/list"),
    :shared("/_calls/days/seating"),
    :shared("/_calls/teams/directory"),
    :shared("/_calls/weeks/overview"),

    // The desks belong to the whole office, so anyone may pin any of them.
    :shared_input("POST /_calls/bookings/book", "pinned_desk_id"),
    :shared_input("POST /_calls/bookings/change", "pinned_desk_id"),
  ])
}

// The test above lets a `:shared` route send anything. This one plays a scene twice, changing only
// a secret, and fails if any route then sends an outsider something different. So do the next
// three.
test "only staff can tell what a member's email address is" with scenarios {
  set_time_limit(5m)
  two_worlds.run(play, worlds => {
    (admin, bo) = (signed_in("admin"), invited("bo"))
    _ = worlds.secretly_either(
      owner: admin,
      outsiders: [bo, anonymous()],
      () => admin.post_call(Server.people.invite("Ann", "ann@example.com", :member)),
      () => admin.post_call(Server.people.invite("Ann", "amy@example.com", :member)),
    )
  })
}

test "a colleague can't tell what you ticked, if you'd get the same desk either way"
    with scenarios {
  set_time_limit(5m)
  two_worlds.run(play, worlds => {
    (admin, ann, bo) = (signed_in("admin"), invited("ann"), invited("bo"))
    for column in 1..=2 { _ = add_desk(admin, column, [:monitor, :wheelchair_access]) }
    _ = worlds.secretly_either(
      owner: ann,
      outsiders: [bo, anonymous()],
      () => ann.post_call(booking(tuesday, [:monitor])),
      () => ann.post_call(booking(tuesday, [:wheelchair_access])),
    )
    bo.send(booking(tuesday))
    _ = bo.send(Server.bookings.change(tuesday, Edit.of(Choice {}, Choice { needs: [:monitor] })))
  })
}

// Ann needs the only desk that has either kind, so the others meet every refusal that she can
// cause.
test "no refusal tells a colleague or a manager what you ticked" with scenarios {
  set_time_limit(5m)
  is_pinned = each(false, true)

  // A manager who takes one kind from her desk has to be refused if she needs it, and so finds out.
  // The scene takes both, which still compares that refusal's words.
  two_worlds.run(play, except: ["POST /_calls/desks/update"], worlds => {
    (admin, ann, bo) = (signed_in("admin"), invited("ann"), invited("bo"))
    (hers, _) = (add_desk(admin, 1, [:monitor, :wheelchair_access]), add_desk(admin, 2))
    pin = if is_pinned { some(hers) } else { none }
    _ = worlds.secretly_either(
      owner: ann,
      outsiders: [bo, admin],
      () => ann.post_call(booking(tuesday, [:monitor], pin)),
      () => ann.post_call(booking(tuesday, [:monitor, :wheelchair_access], pin)),
    )

    seen = desk_named(admin, "1")
    stripping = Edit.of(seen.details, Details { name: "1", equipment: [] })
    expect refusal(bo, booking(tuesday, pin: hers)) is not none
    expect refusal(bo, booking(tuesday, [:monitor])) is not none
    expect refusal(admin, Server.desks.update(hers, stripping)) is not none
    expect refusal(admin, Server.desks.remove(Seen.of(seen))) is not none
    bo.send(booking(tuesday))
    expect refusal(admin, booking(tuesday)) is not none
  })
}

// Ann has the same bookings either way. In one world they're usual, and she also asks for
// Saturdays. In the other they're by hand, and she has missed every Friday for lack of a dock. As
// above, a manager who strips her desk can find out what her bookings need.
test "neither a colleague nor a manager can tell your usual days, their needs or what was missed"
    with scenarios {
  set_time_limit(5m)
  two_worlds.run(play, except: ["POST /_calls/desks/update"], worlds => {
    (admin, ann, bo) = (signed_in("admin"), invited("ann"), invited("bo"))
    for column in 1..=2 { _ = add_desk(admin, column, [:standing]) }
    _ = worlds.secretly_either(
      owner: ann,
      outsiders: [bo, admin],
      () => ann.post_call(saving(ann, [2, 6], [:standing])),
      () => {
        for week in 0..8 { ann.send(booking(tuesday.plus_days(7 * week) else never)) }
        ann.post_call(saving(ann, [5], [:dock]))
      },
    )
    _ = save_usual(bo, [2, 5])
  })
}

// What a manager may use comes after `except`, so a new route is expected to refuse them too.
const only_for_admins = """
  /_calls/people/* except /_calls/people/list /_calls/people/invite /_calls/people/withdraw
  /_calls/people/set_disabled
  """

// This is called for each of two users, on one server, and leaves every export something to work
// on.
fn set_up_users(name: Str) -> Customer {
  (user, signed_out, admin) = (invited(name), invited("old-{name}"), signed_in("admin"))
  expect signed_out.post("/_calls/sign_out", "").status() == 204
  (clerk, (leaver, leaver_id)) =
    (invited("clerk-{name}", :staff), invited_with_id("left-{name}", :staff))
  admin.send(Server.people.invite("No show", "no-show-{name}@example.com", :member))
  for person in admin.send(Server.people.list()) {
    if person.is_invited { admin.send(Server.people.withdraw(person.id)) }
  }

  _ = add_desk(admin, admin.send(Server.desks.list()).size + 1, Equipment.all)
  user.send(booking(tuesday))
  _ = user.send(Server.bookings.change(tuesday, Edit.of(Choice {}, Choice { needs: [:monitor] })))
  _ = save_usual(user, [if name == access_test.names[0] { 3 } else { 4 }])
  user.send(canceling(user.send(Server.usual_days.mine()).dates[0]))
  Customer {
    people: [user],
    staff: [copy admin, copy clerk],  // They may see every user's data.
    staff_only: [
      "/_calls/people/*",
      "/_calls/holidays/*",
      "/_calls/office/* except /_calls/office/today",
      "/_calls/desks/* except /_calls/desks/list",
      "/_calls/teams/* except /_calls/teams/directory",
    ],
    refused: [(signed_out, "/_calls/account/my_name"), (clerk, only_for_admins)],
    leavers: [(leaver, admin.new_call(Server.people.set_disabled(leaver_id, true)))],
  }
}
