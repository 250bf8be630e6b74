import test_tabs
import server/scenarios
import ./main { play }
import ./helpers/accounts { invited, signed_in }
import ./helpers/dates { monday, set_clock, tuesday, wednesday }
import ./helpers/requests { adding_holiday, booking, canceling, removing_holiday, set_calendar }
import ./helpers/sample

with scenarios

test "a manager sets the time zone and the open days" with test_tabs {
  play(() => {
    manager = signed_in("admin")
    tab = manager.open_tab("/settings")
    tab.type("Time zone", "Asia/Dubai")
    tab.click("Friday")
    tab.click("Sunday")
    tab.click("Save")
    expect manager.send(Server.office.settings())
      == Settings { time_zone: "Asia/Dubai", open_days: [1, 2, 3, 4, 7] }
  })
}

test "the calendar needs a manager, a real time zone and an open day" {
  play(() => {
    saved = signed_in("admin").send(Server.office.settings())
    change = Server.office.update(Edit.of(saved, Settings { ..saved, open_days: [6] }))
    expect invited("ann").send(change) fails e and e.kind is :forbidden
    expect set_calendar(time_zone: "Mars") fails e
      and e.message == "Choose a time zone from the list."
    expect set_calendar([]) fails e and e.message == "Choose at least one open day."
  })
}

test "a time zone that would skip a booked day or a holiday is refused, with the open days" {
  play(() => {
    sample.Office { admin, ann, .. } = sample.small_office()
    set_clock(monday, 12h)
    set_calendar(time_zone: "Pacific/Pago_Pago")
    set_clock(tuesday, 10h + 30m)
    expect admin.send(Server.office.today()) == monday
    ann.send(booking(monday))
    admin.send(adding_holiday(tuesday))

    expect set_calendar([1, 2], "Pacific/Kiritimati") fails e
      and e.message.contains("a day that has bookings")
    ann.send(canceling(monday))
    expect set_calendar([1, 2], "Pacific/Kiritimati") fails e and e.message.contains("a holiday")
    expect admin.send(Server.office.settings())
      == Settings { time_zone: "Pacific/Pago_Pago", open_days: [1, 2, 3, 4, 5] }

    admin.send(removing_holiday(tuesday))
    set_calendar([1, 2], "Pacific/Kiritimati")
    expect admin.send(Server.office.today()) == wednesday
  })
}
