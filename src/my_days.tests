// What the page shows and sends for usual days.
import test_tabs { BrowserTab, css }
import server/scenarios { wait }
import ./main { play }
import ./usual_days { Routine }
import ./helpers/accounts { invited, signed_in }
import ./helpers/dates { march, set_clock, tuesday }
import ./helpers/floors { add_desk, plain_desks }
import ./helpers/requests { booking, canceling, save_usual, set_calendar }
import ./helpers/sample
import ./helpers/summaries { booked_days }

with scenarios, test_tabs

fn tick_and_save(tab: BrowserTab, labels: [Str]) {
  for label in labels { tab.click(label) }
  tab.click("Save usual days")
}

test "you tick your days and needs, and are told how many were booked, even if a reply is lost" {
  play(() => {
    tab = sample.small_office().ann.open_tab("/my-days")
    expect tab.is_visible("You have no days coming up.")
    tab.set_network(each(:ok, :lost_reply(1)))
    tick_and_save(tab, ["Thursday", "Monday", "Standing desk"])
    expect scenarios.becomes_true(20s, () => tab.is_visible("Saved: 16 days booked, 0 missed."))
    expect tab.texts(css("li .badge")) == List.filled(16, Text("Usual"))
    expect tab.texts(css("li small")) == List.filled(16, Text("Standing desk"))
    expect tab.texts(css(".desk-link")) == List.filled(16, Text("Desk 6"))
    expect not tab.is_visible("Missed days")
    expect tab.is_checked("Monday")
      and tab.is_checked("Standing desk")
      and not tab.is_checked("Tuesday")
  })
}

test "missed days are listed apart, and saving with nothing changed tries them again" {
  play(() => {
    (desk_ids, ann, bo, cy) = (plain_desks(2), invited("ann"), invited("bo"), invited("cy"))
    ann.send(booking(march(9), pin: desk_ids[1]))
    for person in [bo, cy] { person.send(booking(march(16))) }
    tab = ann.open_tab("/my-days")
    tick_and_save(tab, ["Tuesday"])
    expect tab.is_visible("Saved: 6 days booked, 1 missed.")
    marks = tab.texts(css(".confirmed-days li")).map(row => row.contains("Usual"))
    expect marks == [true, false, true, true, true, true, true]

    tab.click("Cancel Tuesday, Mar 23")
    tab.click("Cancel the day")
    expect tab.texts(css(".missed-days strong")) == ["Tuesday, Mar 16", "Tuesday, Mar 23"]
    expect tab.texts(css(".missed-days small"))
      == ["Every desk is taken that day.", "You canceled this day."]

    bo.send(canceling(march(16)))
    tick_and_save(tab, [])
    expect tab.is_visible("Saved: 1 day booked, 1 missed.")
    expect tab.texts(css(".missed-days strong")) == ["Tuesday, Mar 23"]
  })
}

test "dropping a weekday asks first, and keeps today and a day that you've pinned" {
  play(() => {
    (_, ann) = (plain_desks(2), invited("ann"))
    _ = save_usual(ann, [2])
    tab = ann.open_tab("/days/2027-03-16")
    tab.type("Where?", "Pin desk 2")
    tab.click("Save changes")
    set_clock(tuesday, 12h)
    wait(1m)

    tab.click("My days")
    tick_and_save(tab, ["Tuesday", "Wednesday"])
    expect tab.is_visible("Cancel 7 usual days?")
    expect tab.is_visible("You'd give up Mar 9, Mar 23, Mar 30, Apr 6, Apr 13, Apr 20, and Apr 27.")
    tab.click("Go back")
    expect ann.send(Server.usual_days.mine()).routine == Routine { weekdays: [2] }
    expect booked_days(ann) == "3/2 3/9 3/16h 3/23 3/30 4/6 4/13 4/20 4/27"

    tab.click("Save usual days")
    tab.click("Save and cancel days")
    expect tab.is_visible("Saved: 8 days booked, 0 missed.")
    expect booked_days(ann) == "3/2 3/3 3/10 3/16h 3/17 3/24 3/31 4/7 4/14 4/21"
  })
}

test "a day that's booked while you're being asked isn't canceled until you're asked again" {
  play(() => {
    (_, ann) = (plain_desks(1), invited("ann"))
    _ = save_usual(ann, [2])
    tab = ann.open_tab("/my-days")
    tick_and_save(tab, ["Tuesday"])
    set_clock(tuesday, 0s)
    wait(1m)
    tab.click("Save and cancel days")
    expect booked_days(ann) == "3/2 3/9 3/16 3/23 3/30 4/6 4/13 4/20 4/27"
    expect tab.count(css(".form-error")) == 1

    tab.click("Save usual days")
    tab.click("Save and cancel days")
    expect booked_days(ann) == "3/2"
  })
}

test "a form that you've begun keeps a weekday that you add elsewhere" {
  play(() => {
    ann = sample.small_office().ann
    _ = save_usual(ann, [2])
    tab = ann.open_tab("/my-days")
    tab.click("Monitor")
    _ = save_usual(ann, [2, 5])
    wait(3s)
    tab.click("Save usual days")  // This press only points out the other change.
    expect ann.send(Server.usual_days.mine()).routine == Routine { weekdays: [2, 5] }
    tab.click("Save usual days")
    expect ann.send(Server.usual_days.mine()).routine
      == Routine { weekdays: [2, 5], needs: [:monitor] }
  })
}

test "My days says where new needs couldn't be met" {
  play(() => {
    (admin, ann) = (signed_in("admin"), invited("ann"))
    _ = (add_desk(admin, 1), add_desk(admin, 2, [:standing]))
    admin.send(booking(march(9), [:standing]))
    tab = ann.open_tab("/my-days")
    tick_and_save(tab, ["Tuesday"])
    tick_and_save(tab, ["Standing desk"])
    expect tab.is_visible(
      "Saved: 0 days booked, 0 missed. Your new needs couldn't be met on 1 day."
    )
    expect tab.texts(css("li small"))[..4] == [
      "Standing desk",
      "No equipment",
      "Your new needs couldn't be met that day.",
      "Standing desk",
    ]
    expect tab.count(css("li .warning")) == 1
  })
}

test "the week shows a refused usual day to its owner, even if that weekday has since closed" {
  play(() => {
    (_, ann) = (plain_desks(1), invited("ann"))
    ann.send(booking(march(3)))
    ann.send(canceling(march(3)))
    _ = save_usual(ann, [2, 3], [:dock])
    if each(false, true) { set_calendar([1]) }
    expect ann.open_tab("/").texts(css(".day .warning"))
      == ["Usual day missed. No desk in the office has everything you ticked."]
    expect signed_in("admin").open_tab("/").count(css(".day .warning")) == 0
  })
}

// ## On a phone

// Whether all of the target is on the screen, above the bar at its foot.
fn is_in_sight(tab: BrowserTab, target: Str) -> Bool {
  (box, bar) = (tab.bounding_box(target), tab.bounding_box(css(".shell > header nav")))
  box.y >= 0.0 and box.y + box.height <= bar.y
}

test "on a phone your days start on the first screen, and you can change your usual days from there" {
  play(() => {
    (_, ann) = (plain_desks(2), invited("ann"))
    tab = ann.open_tab("/")
    tab.resize(390, 800)
    tab.visit("/my-days")
    expect tab.texts(css(".fold small")) == ["None chosen"]
    _ = save_usual(ann, [2])
    tab.reload()
    expect tab.texts(css(".confirmed-days strong"))[0] == "Tuesday, Mar 2"
    expect is_in_sight(tab, css(".confirmed-days li:first-child"))
      and is_in_sight(tab, css(".fold"))
    expect not tab.is_visible("Save usual days")

    tab.click(css(".fold"))
    expect is_in_sight(tab, "Save usual days")
    tick_and_save(tab, ["Thursday"])
    expect tab.is_visible("Saved: 8 days booked, 0 missed.")
    expect tab.texts(css(".fold small")) == ["Tuesday and Thursday"]
  })
}

test "on a phone, missed days don't push your confirmed days off the first screen" {
  play(() => {
    (_, ann, bo) = (plain_desks(1), invited("ann"), invited("bo"))
    _ = (save_usual(bo, [1, 3, 4, 5]), save_usual(ann, [1, 2, 3, 4, 5, 6, 7]))
    tab = ann.open_tab("/my-days")
    expect tab.is_visible("See Wednesday, Mar 3") and not tab.is_visible(css(".fold"))

    tab.resize(390, 800)
    expect is_in_sight(tab, css(".confirmed-days li:first-child"))
    expect tab.texts(css(".missed-fold .fold small")) == ["32 days"]
    tab.click(css(".missed-fold .fold"))
    expect is_in_sight(tab, "See Wednesday, Mar 3")
  })
}
