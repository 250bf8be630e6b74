// What the page shows and sends for holidays.
import test_tabs { css }
import server/scenarios { becomes_true }
import ./account { signed_in }
import ./bookings { who_sits }
import ./calendar { saturday, tuesday, wednesday }
import ./holidays { adding, removing }
import ./main { play }
import ./sample { small_office }
import ./usual_days { march, save_usual, set_clock }

with scenarios, test_tabs

test "the week and the day's seating show a holiday, with nobody in and nothing to book" {
  play(() => {
    sample.Office { admin, ann, bo, .. } = small_office()
    admin.send(adding(march(26)))
    _ = save_usual(bo, [4, 5])

    tab = ann.open_tab("/?week=2027-03-22")
    expect tab.texts(css(".day:last-child .day-action")) == ["Closed: Good Friday"]
    expect tab.texts(css(".turnout p")) == [0, 0, 0, 1, 0].map(n => "{n} of 3 teammates")
    expect tab.texts(css(".day-action small")) == [6, 6, 6, 5].map(n => "{n} desks free")
    expect tab.is_enabled("Book Thursday, Mar 25") and tab.count(css(".day:last-child button")) == 0

    tab.click("Friday")
    expect tab.is_visible("Closed: Good Friday") and tab.is_visible("0 of 6 desks taken")
    expect tab.count(css("main form, main button")) == 0

    admin.send(removing(march(26)))
    expect becomes_true(5s, () => tab.is_visible("Book this day"))
    expect not tab.is_visible("Closed: Good Friday")
  })
}

test "a booking from a page that was opened before the holiday was added is refused" {
  play(() => {
    sample.Office { admin, ann, .. } = small_office()
    tab = ann.open_tab("/?week=2027-03-22")
    tab.click("Book Friday, Mar 26")
    admin.send(adding(march(26)))
    tab.click("Book this day")
    expect tab.is_visible("The office is closed that day.") and who_sits(ann, march(26)) == ""
  })
}

test "a holiday shows after it has passed, and on a closed weekday" {
  play(() => {
    sample.Office { admin, ann, .. } = small_office()
    admin.send(adding(tuesday, "Moving day"))
    admin.send(adding(saturday, "Open house"))
    set_clock(wednesday, 9h)

    tab = ann.open_tab("/")
    expect tab.texts(css(".day h2")).join(" ")
      == "Monday Tuesday Wednesday Thursday Friday Saturday"
    expect tab.texts(css(".day:nth-child(2) .day-action")) == ["Closed: Moving day"]
    expect tab.texts(css(".day:nth-child(6) .day-action")) == ["Closed: Open house"]
    tab.click("Tuesday")
    expect tab.is_visible("Closed: Moving day")
  })
}
