// The proofs begin at a request. This checks the part before that, from the boxes to the request.
import test_tabs { css }
import server/scenarios { wait }
import ../share/equipment { Equipment }
import ./bookings { Choice }
import ./days
import ./main { play }
import ./helpers/accounts { signed_in }
import ./helpers/dates { monday, tuesday, wednesday }
import ./helpers/floors { add_desk }
import ./helpers/requests { booking }

type Route = dialog_alone | dialog_then_plan | plan_alone

test "however you get to the button, you book just what you left ticked" with scenarios, test_tabs {
  set_time_limit(2m)
  play(() => {
    person = signed_in("admin")
    desk_id = add_desk(person, 1, Equipment.all)
    person.send(booking(monday, [:monitor]))

    route = each(Route.all)
    tab = person.open_tab(if route is :plan_alone { "/days/2027-03-02" } else { "/" })
    if route is not :plan_alone { tab.click("Book Tuesday, Mar 2") }
    clicked: List<Equipment> = each([], [:monitor], [:standing], [:monitor, :wheelchair_access])
    for kind in clicked { tab.click(css("input[value={kind.name}]")) }
    if route is :dialog_then_plan { tab.click("pin a desk") }
    pinned_desk_id = if route is :dialog_alone { none } else { some(desk_id) }
    if pinned_desk_id is not none { tab.type("Where?", "Pin desk 1") }

    // Only a form that hasn't been touched may follow a booking that's made elsewhere.
    has_begun = pinned_desk_id is not none or not clicked.is_empty()
    if has_begun and each(false, true) {
      person.send(booking(wednesday, [:dock]))
      wait(3s)
    }

    tab.click("Book this day")
    needs = Equipment.all.filter(kind => clicked.has(kind) != (kind is :monitor))
    expect person.send(Server.days.seating(tuesday)).my_choice == Choice { needs, pinned_desk_id }
  })
}

test "the dialog's ticks don't come back after you've changed them" with scenarios, test_tabs {
  play(() => {
    person = signed_in("admin")
    _ = add_desk(person, 1, Equipment.all)
    tab = person.open_tab("/")
    tab.click("Book Tuesday, Mar 2")
    tab.click(css("input[value=monitor]"))
    tab.click("pin a desk")
    tab.click("Book this day")
    for kind in ["monitor", "dock"] { tab.click(css("input[value={kind}]")) }
    tab.click("Save changes")
    tab.click("Cancel Tuesday, Mar 2")
    tab.click("Cancel the day")
    tab.click("Book this day")
    expect person.send(Server.days.seating(tuesday)).my_choice == Choice { needs: [:dock] }
  })
}
