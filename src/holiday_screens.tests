// What the page shows and sends for holidays.
import test_tabs { BrowserTab, css }
import server/scenarios { becomes_true }
import ./main { play }
import ./helpers/accounts { signed_in }
import ./helpers/dates { march, saturday, set_clock, tuesday, wednesday }
import ./helpers/requests { adding_holiday, booking, removing_holiday, save_usual }
import ./helpers/sample { small_office }
import ./helpers/summaries { who_sits }

with scenarios, test_tabs

test "the week and the day's seating show a holiday, with nobody in and nothing to book" {
  play(() => {
    sample.Office { admin, ann, bo, .. } = small_office()
    admin.send(adding_holiday(march(26)))
    _ = save_usual(bo, [4, 5])

    tab = ann.open_tab("/?week=2027-03-22")
    expect tab.texts(css(".day:last-child .day-action")) == ["Closed: Good Friday"]
    expect tab.texts(css(".turnout p")) == [0, 0, 0, 1, 0].map(n => "{n} of 3 teammates")
    expect tab.texts(css(".day-action small")) == [6, 6, 6, 5].map(n => "{n} desks free")
    expect tab.is_enabled("Book Thursday, Mar 25") and tab.count(css(".day:last-child button")) == 0

    tab.click("Friday")
    expect tab.is_visible("Closed: Good Friday") and tab.is_visible("0 of 6 desks taken")
    expect tab.count(css("main form, main button")) == 0

    admin.send(removing_holiday(march(26)))
    expect becomes_true(5s, () => tab.is_visible("Book this day"))
    expect not tab.is_visible("Closed: Good Friday")
  })
}

test "a booking from a page that was opened before the holiday was added is refused" {
  play(() => {
    sample.Office { admin, ann, .. } = small_office()
    tab = ann.open_tab("/?week=2027-03-22")
    tab.click("Book Friday, Mar 26")
    admin.send(adding_holiday(march(26)))
    tab.click("Book this day")
    expect tab.is_visible("The office is closed that day.") and who_sits(ann, march(26)) == ""
  })
}

test "a holiday shows after it has passed, and on a closed weekday" {
  play(() => {
    sample.Office { admin, ann, .. } = small_office()
    admin.send(adding_holiday(tuesday, "Moving day"))
    admin.send(adding_holiday(saturday, "Open house"))
    set_clock(wednesday, 9h)

    tab = ann.open_tab("/")
    expect tab.texts(css(".day h2")).join(" ")
      == "Monday Tuesday Wednesday Thursday Friday Saturday"
    expect tab.texts(css(".day:nth-child(2) .day-action")) == ["Closed: Moving day"]
    expect tab.texts(css(".day:nth-child(6) .day-action")) == ["Closed: Open house"]
    tab.click("Tuesday")
    expect tab.is_visible("Closed: Moving day")
  })
}

test "stepping from day to day stops on a holiday, and skips the weekend" {
  play(() => {
    sample.Office { admin, ann, .. } = small_office()
    admin.send(adding_holiday(march(26)))
    tab = ann.open_tab("/days/2027-03-25")
    tab.click("Next day")
    expect tab.address() == "/days/2027-03-26"
    tab.click("Next day")
    expect tab.address() == "/days/2027-03-29"
    tab.click("Previous day")
    expect tab.address() == "/days/2027-03-26" and tab.is_visible("Closed: Good Friday")
  })
}

// ## Settings

fn add_holiday(tab: BrowserTab, date: Str, name: Str) {
  tab.type("Holiday's date", date)
  tab.type("Holiday's name", name)
  tab.click("Add holiday")
}

fn listed(tab: BrowserTab) -> List<Text> { tab.texts(css(".holidays td:nth-child(2)")) }

test "a manager adds holidays under Settings, sees them earliest first, and removes one" {
  play(() => {
    tab = signed_in("admin").open_tab("/settings")
    expect tab.is_visible("There are no holidays coming up.")
    tab.set_network(each(:ok, :lost_reply(1)))
    add_holiday(tab, "2029-02-28", "Last")
    expect becomes_true(20s, () => tab.value("Holiday's name") == "")
    add_holiday(tab, "2027-03-06", "Open house")
    add_holiday(tab, "2027-03-01", "Moving day")
    expect listed(tab) == ["Moving day", "Open house", "Last"]
    expect tab.texts(css(".holidays td:first-child"))
      == ["Monday, March 1, 2027", "Saturday, March 6, 2027", "Wednesday, February 28, 2029"]

    tab.click("Remove Open house, Mar 6, 2027")
    tab.click("Remove it")
    expect listed(tab) == ["Moving day", "Last"]
    set_clock(tuesday, 1m)
    tab.reload()
    expect listed(tab) == ["Last"]
  })
}

test "Settings says why a holiday is refused" {
  play(() => {
    sample.Office { admin, ann, .. } = small_office()
    admin.send(adding_holiday(saturday, "Open house"))
    ann.send(booking(wednesday))
    tab = admin.open_tab("/settings")
    refusals: List<(Text, Text, Text)> = [
      ("2027-02-26", "Early", "That day has already passed."),
      ("2027-03-02", "   ", "Enter a name of up to 40 characters."),
      ("2029-03-01", "Late", "A holiday can be up to 730 days ahead."),
      ("2027-03-02", "x".repeat(41), "Enter a name of up to 40 characters."),
      ("2027-03-06", "Again", "That day is already a holiday."),
      ("2027-03-03", "Booked", "1 person has booked March 3. Ask them to cancel it first."),
    ]

    for (date, name, reason) in refusals {
      add_holiday(tab, date, name)
      expect tab.is_visible(reason) and listed(tab) == ["Open house"]
    }
  })
}
