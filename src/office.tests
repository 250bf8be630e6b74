import test_tabs
import server/scenarios
import ./account { joined, signed_in }
import ./bookings { booking }
import ./calendar { monday, tuesday, wednesday }
import ./holidays { adding, removing }
import ./main { play }
import ./sample
import ./usual_days { canceling, set_calendar, set_clock }

with scenarios

test "a manager sets the time zone and the open days" with test_tabs {
  play(() => {
    manager = signed_in("admin")
    tab = manager.open_tab("/settings")
    tab.type("Time zone", "Asia/Dubai")
    tab.click("Friday")
    tab.click("Sunday")
    tab.click("Save")
    expect manager.send(Server.office.settings())
      == Settings { time_zone: "Asia/Dubai", open_days: [1, 2, 3, 4, 7] }
  })
}

pub fn setting(changed: Calendar) -> calls.ExportCall<Settings> {
  Server.office.update(Edit.of(Settings(Calendar {}), Settings(changed)))
}

test "the calendar needs a manager, a real time zone and an open day" {
  play(() => {
    manager = signed_in("admin")
    expect joined("ann").send(setting(Calendar { open_days: [6] })) fails e and e.kind is :forbidden
    expect manager.send(setting(Calendar { time_zone: "Mars" })) fails e
      and e.message == "Choose a time zone from the list."
    expect manager.send(setting(Calendar { open_days: [] })) fails e
      and e.message == "Choose at least one open day."
  })
}

test "a time zone that would skip a booked day or a holiday is refused, with the open days" {
  play(() => {
    sample.Office { admin, ann, .. } = sample.small_office()
    set_clock(monday, 12h)
    set_calendar(time_zone: "Pacific/Pago_Pago")
    set_clock(tuesday, 10h + 30m)
    expect admin.send(Server.office.today()) == monday
    ann.send(booking(monday))
    admin.send(adding(tuesday))

    expect set_calendar([1, 2], "Pacific/Kiritimati") fails e
      and e.message.contains("a day that has bookings")
    ann.send(canceling(monday))
    expect set_calendar([1, 2], "Pacific/Kiritimati") fails e and e.message.contains("a holiday")
    expect admin.send(Server.office.settings())
      == Settings { time_zone: "Pacific/Pago_Pago", open_days: [1, 2, 3, 4, 5] }

    admin.send(removing(tuesday))
    set_calendar([1, 2], "Pacific/Kiritimati")
    expect admin.send(Server.office.today()) == wednesday
  })
}
