import ./helpers/dates { monday, tuesday, wednesday }

fn State.dates_due(self) -> List<Date> {
  @follow_ups.all().to_list().filter(((_, it)) => it.due is not none).map(row => row.0)
}

test "a date is followed up once after a brief search or an upgrade, but not if booked by hand" {
  var db = State {}
  tx = saved_state.fake_tx("ann", monday.start_of_day())
  db.desks.insert("1", Desk { name: "1", square: Square { column: 1, row: 1 }, equipment: [] })

  // An earlier release saved these two.
  held = Booking { desk_id: "1", needs: [], is_pinned: false }
  for date in [monday, tuesday] { db.bookings.insert((date, "bo"), held) }
  expect db.book(tx, wednesday, Booking { ..held, desk_id: no_desk_yet })
  db.schedule_follow_ups(tx)
  expect db.dates_due() == [tuesday]

  db.follow_up(tx, tuesday)
  db.schedule_follow_ups(tx)
  expect db.dates_due() == []

  db.rearrange_days_of(tx, "ann")
  db.schedule_follow_ups(tx)
  expect db.dates_due() == [wednesday]
}

test "a follow-up isn't put off by a clock that has since been set back" {
  var db = State {}
  db.bookings.insert((wednesday, "bo"), Booking { desk_id: "1", needs: [], is_pinned: false })
  for date in [tuesday, monday] {
    db.schedule_follow_ups(saved_state.fake_tx("", date.start_of_day()))
  }

  expect db.follow_up_stage(wednesday) == :scheduled(monday.start_of_day() + 1s)
}

test "each stage is saved as earlier releases saved it" {
  var db = State {}
  now = monday.start_of_day()
  saved_forms: List<(FollowUpStage, FollowUp?)> = [
    (:scheduled(now), FollowUp { due: now }),
    (:settled, FollowUp { due: none }),
    (:wanted, none),
  ]

  for (stage, row) in saved_forms {
    db.set_follow_up_stage(tuesday, stage)
    expect db.follow_ups.get(tuesday) == row and db.follow_up_stage(tuesday) == stage
  }
}
