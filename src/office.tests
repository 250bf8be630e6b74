import test_tabs
import server/scenarios
import ./account { joined, signed_in }
import ./main { play }

with scenarios

test "a manager sets the time zone and the open days" with test_tabs {
  play(() => {
    manager = signed_in("admin")
    tab = manager.open_tab("/settings")
    tab.type("Time zone", "Asia/Dubai")
    tab.click("Friday")
    tab.click("Sunday")
    tab.click("Save")
    expect manager.send(Server.office.settings())
      == Settings { time_zone: "Asia/Dubai", open_days: [1, 2, 3, 4, 7] }
  })
}

pub fn setting(changed: Calendar) -> calls.ExportCall<Settings> {
  Server.office.update(Edit.of(Settings(Calendar {}), Settings(changed)))
}

test "the calendar needs a manager, a real time zone and an open day" {
  play(() => {
    manager = signed_in("admin")
    expect joined("ann").send(setting(Calendar { open_days: [6] })) fails e and e.kind is :forbidden
    expect manager.send(setting(Calendar { time_zone: "Mars" })) fails e
      and e.message == "Choose a time zone from the list."
    expect manager.send(setting(Calendar { open_days: [] })) fails e
      and e.message == "Choose at least one open day."
  })
}
