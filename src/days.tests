// The day's screen. helpers/sample.tests has a picture of the office.
import test_tabs { css }
import server/scenarios { becomes_true, wait }
import ../share/grid { Square }
import ./desks
import ./main { play }
import ./helpers/accounts { signed_in }
import ./helpers/dates { monday, tuesday, wednesday }
import ./helpers/requests { booking }
import ./helpers/sample { small_office }
import ./helpers/summaries { who_sits }

with scenarios, test_tabs

const tuesdays_screen = "/days/2027-03-02"

test "the chart, its figures and the table show who sits where" {
  play(() => {
    office = small_office()
    office.bo.send(booking(tuesday, pin: office.desk(1)))
    office.ann.send(booking(tuesday, [:monitor]))
    office.admin.send(booking(tuesday, pin: office.desk(3)))
    office.ed.send(booking(tuesday, pin: office.desk(4)))
    office.cy.send(booking(tuesday, [:standing]))

    tab = office.ann.open_tab(tuesdays_screen)
    expect tab.is_visible("5 of 6 desks taken · 2 people next to a teammate")
    expect tab.is_visible("Your desk: 2") and tab.is_visible("Next to bo")
    expect tab.texts(css(".desk.team-0 b")) == ["bo", "You", "cy"]
    expect tab.texts(css(".desk.team-1 b")) == ["ed"]
    expect tab.is_visible("Desk 1: bo of Design, pinned") and tab.is_visible("Desk 5: free")
    expect tab.texts(css(".legend .team-badge")) == ["Design · 3", "Sales · 1"]
    expect tab.texts(css("td .name")) == ["Admin", "ann", "bo", "cy", "ed"]
    expect tab.texts(css("td:nth-child(3)")) == ["3, pinned", "2", "1, pinned", "6", "4, pinned"]
    expect tab.texts(css("td:nth-child(4)")) == ["", "bo", "ann", "", ""]
  })
}

test "a teammate at your corner is next to you, and one across the aisle isn't" {
  play(() => {
    office = small_office()
    office.ann.send(booking(tuesday, pin: office.desk(2)))
    office.bo.send(booking(tuesday, pin: office.desk(3)))
    office.cy.send(booking(tuesday, pin: office.desk(5)))
    expect office.ann.open_tab(tuesdays_screen).is_visible("Next to bo")
  })
}

test "the chart leaves out the empty squares around the desks" {
  play(() => {
    admin = signed_in("admin")
    _ = admin.send(Server.desks.add(Square { column: 9, row: 4 }, []))
    tab = admin.open_tab(tuesdays_screen)
    (desk, all) = (tab.bounding_box("Desk 1: free"), tab.bounding_box(css(".squares")))
    expect (desk.x - all.x).abs() < 10.0 and (desk.y - all.y).abs() < 10.0
  })
}

test "desks are drawn on their squares, with the aisle between them" {
  play(() => {
    tab = small_office().ann.open_tab(tuesdays_screen)
    [one, two, three, five] = [1, 2, 3, 5].map(n => tab.bounding_box("Desk {n}: free")) else never
    step = two.x - one.x
    expect step > one.width and two.y == one.y and three.x == one.x
    expect (three.y - one.y - step).abs() < 1.0 and (five.x - two.x - 2.0 * step).abs() < 1.0
  })
}

test "someone books, sees a teammate pull them over, pins their desk and cancels" {
  play(() => {
    office = small_office()
    tab = office.ed.open_tab(tuesdays_screen)
    tab.click("Book this day")
    expect tab.is_visible("Your desk: 3")
    office.flo.send(booking(tuesday, [:standing]))
    expect becomes_true(5s, () => tab.is_visible("Your desk: 5") and tab.is_visible("Next to flo"))

    wait(1s)
    tab.click("Desk 5: ed of Sales")
    expect tab.screen().contains("isn't saved yet")
    tab.click("Save changes")
    expect not tab.screen().contains("isn't saved yet")
    expect who_sits(office.ed, tuesday) == "ed:5* flo:6"
    tab.type("Where?", "Near my team")
    tab.click("Save changes")
    expect who_sits(office.ed, tuesday) == "ed:5 flo:6"

    tab.click("Cancel Tuesday, Mar 2")
    tab.click("Cancel the day")
    expect who_sits(office.ed, tuesday) == "flo:6" and tab.is_visible("Book this day")
  })
}

test "a tick marks the desks that lack it, and is remembered for the next day" {
  play(() => {
    tab = small_office().ann.open_tab("/days/2027-03-05")
    tab.click(css("input[value=monitor]"))
    expect tab.texts(css(".desk.unsuitable small")) == ["5", "6", "3", "4"]
    tab.click("Desk 3: free")
    tab.click("Book this day")
    expect tab.is_visible("You ticked “Monitor”, which desk 3 doesn't offer.")
    tab.click("Desk 2: free")
    tab.click("Book this day")
    expect tab.is_visible("Desk 2: ann of Design, pinned")

    tab.click("Next day")
    expect tab.address() == "/days/2027-03-08" and tab.is_checked(css("input[value=monitor]"))
  })
}

test "once you've chosen a desk, a booking in another tab doesn't untick what you need" {
  play(() => {
    ann = small_office().ann
    ann.send(booking(monday, [:standing]))
    tab = ann.open_tab(tuesdays_screen)
    tab.click("Desk 6: free")
    ann.send(booking(wednesday))
    wait(3s)
    tab.click("Book this day")
    expect ann.send(Server.days.seating(tuesday)).my_choice?.needs == some([:standing])
  })
}

test "of two people who both see the last standing desk free, the slower is told why not" {
  play(() => {
    office = small_office()
    (slow, quick) = (office.ann.open_tab(tuesdays_screen), office.ed.open_tab(tuesdays_screen))
    slow.set_network(:late_request(2s))
    for tab in [slow, quick] {
      tab.click(css("input[value=standing]"))
      tab.click("Book this day")
    }

    expect quick.is_visible("Your desk: 6")
    expect becomes_true(
      10s,
      () => slow.is_visible("Every desk with what you need is taken that day."),
    )
    expect who_sits(office.ann, tuesday) == "ed:6"
  })
}

test "a booking is confirmed, and not refused as a repeat, whatever the network does" {
  set_time_limit(2m)
  play(() => {
    tab = small_office().ann.open_tab(tuesdays_screen)
    tab.set_network(each(:lost_request(1), :lost_reply(1), :repeat(5s)))
    tab.click("Book this day")
    wait(45s)
    expect tab.is_visible("1 of 6 desks taken") and not tab.screen().contains("already booked")
  })
}

test "a screen that's left open past midnight stops offering the day" {
  play(() => {
    office = small_office()
    office.ann.send(booking(monday))
    wait(14h + 58m)
    tab = office.ann.open_tab("/days/2027-03-01")
    expect tab.is_visible("Save changes")
    wait(2m)

    // A query that reads the time is run again every two seconds.
    expect becomes_true(3s, () => tab.screen().contains("This day has passed."))
    expect not tab.is_visible("Save changes")

    tab.visit("/days/2027-03-06")
    expect tab.is_visible("The office is closed on this day.")
    tab.visit("/days/9999-12-31")
    expect tab.is_visible("It's too early to book this day.")
  })
}
