// The week's screen. helpers/sample.tests says who is in which team.
import calls { Edit }
import test_tabs { css }
import server/scenarios { becomes_true, wait }
import ./account
import ./main { play }
import ./people
import ./helpers/accounts { id_of, invited, signed_in }
import ./helpers/dates { monday, thursday, tuesday, wednesday }
import ./helpers/requests { booking, canceling, set_calendar }
import ./helpers/sample { small_office }
import ./helpers/summaries { who_sits }

with scenarios, test_tabs

test "the week counts your teammates, and not you or other teams" {
  play(() => {
    sample.Office { ann, bo, cy, di, ed, flo, .. } = small_office()
    for person in [ann, bo, ed, flo] { person.send(booking(monday)) }
    for person in [bo, di] { person.send(booking(tuesday)) }
    for person in [bo, cy, di] { person.send(booking(thursday)) }

    tab = ann.open_tab("/")
    expect tab.is_visible("Most of your team is in on Tuesday and Thursday.")
    expect tab.texts(css(".turnout p")) == [1, 2, 0, 3, 0].map(n => "{n} of 3 teammates")
    expect tab.texts(css(".day-action small")) == [2, 4, 6, 3, 6].map(n => "{n} desks free")
    expect tab.texts(css(".day.popular h2")) == ["Tuesday", "Thursday"]
    expect tab.count(css(".day .team-badge")) == 1
      and tab.has_text(css(".day:nth-child(4)"), "Best day")
    expect tab.attribute(css(".day:nth-child(2) .bar div"), "style")?.contains("66%") == true
    expect tab.texts(css(".day:nth-child(2) .avatar")) == ["b", "d"]
    expect tab.texts(css("td .name")) == ["bo", "cy", "di"]
    expect tab.texts(css("td:nth-child(3)")) == ["In", "Out", "In"]

    tab.click("Next week")
    expect tab.is_visible("Week of Mar 8")
    expect tab.is_visible("None of your teammates has a day coming up this week.")
  })
}

test "half isn't most, ties are all best, and a day that has passed isn't recommended" {
  play(() => {
    sample.Office { admin, ann, bo, cy, .. } = small_office()
    di = admin.send(Server.teams.directory()).people.first_where(it => it.name == "di") else never
    admin.send(Server.people.set_disabled(di.id, true))
    for date in [monday, tuesday] { bo.send(booking(date)) }
    for date in [monday, wednesday] { cy.send(booking(date)) }
    wait(24h)

    tab = ann.open_tab("/")
    expect tab.is_visible("Your team's best turnout so far is on Tuesday and Wednesday.")
    expect tab.texts(css(".turnout p")) == [2, 1, 1, 0, 0].map(n => "{n} of 2 teammates")
    expect tab.is_visible("2 people booked") and not tab.is_visible("Book Monday, Mar 1")
  })
}

test "a closed day shows who is in, but is never the best day" {
  play(() => {
    sample.Office { ann, bo, cy, di, .. } = small_office()
    for person in [bo, cy] { person.send(booking(tuesday)) }
    di.send(booking(wednesday))
    set_calendar([1, 3, 4, 5])

    tab = ann.open_tab("/")
    (tuesdays, wednesdays) = (css(".day:nth-child(2)"), css(".day:nth-child(3)"))
    expect tab.is_visible("Most of your team is in on Tuesday.")
    expect tab.has_text(tuesdays, "2 of 3 teammates") and tab.has_text(tuesdays, "Closed")
    expect tab.count(css(".day .team-badge")) == 1 and tab.has_text(wednesdays, "Best day")

    cy.send(canceling(tuesday))
    tab.reload()
    expect tab.is_visible("Your team's best turnout so far is on Wednesday.")

    di.send(canceling(wednesday))
    tab.reload()
    expect tab.is_visible("Your teammates are coming in only on closed days.")
    expect not tab.is_visible("Best day")
  })
}

test "the week says if you have no teammates or no team, or if it's over" {
  play(() => {
    sample.Office { admin, ann, ed, .. } = small_office()
    admin.send(Server.teams.add_member(admin.send(Server.teams.add("Legal")), id_of(admin, "flo")))
    expect ed.open_tab("/").is_visible("You're the only one in Sales so far.")
    expect admin.open_tab("/")
      .is_visible("You aren't in a team yet. An office manager can put you in one.")
    expect ann.open_tab("/?week=2027-02-22").is_visible("This week is over.")
  })
}

test "a teammate who hasn't accepted counts as out, until their invitation is withdrawn" {
  play(() => {
    sample.Office { admin, ann, bo, cy, .. } = small_office()
    for person in [bo, cy] { person.send(booking(tuesday)) }
    tab = ann.open_tab("/")
    expect tab.is_visible("Most of your team is in on Tuesday.")

    admin.send(Server.people.invite("gus", "gus@example.com", :member))
    design = ann.send(Server.weeks.overview(none)).team else never
    admin.send(Server.teams.add_member(design.id, id_of(admin, "gus")))
    tab.reload()
    expect tab.has_text(css(".day:nth-child(2)"), "2 of 4 teammates")
    expect tab.is_visible("Your team's best turnout so far is on Tuesday.")

    admin.send(Server.people.withdraw(id_of(admin, "gus")))
    tab.reload()
    expect tab.is_visible("Most of your team is in on Tuesday.")
  })
}

test "someone books from the week, and their teammate's screen follows" {
  play(() => {
    sample.Office { ed, flo, .. } = small_office()
    (eds, flos) = (ed.open_tab("/"), flo.open_tab("/"))
    eds.click("Book Wednesday, Mar 3")
    eds.click(css("input[value=standing]"))
    eds.click("Book this day")
    expect who_sits(ed, wednesday) == "ed:6"
    expect becomes_true(5s, () => flos.is_visible("Most of your team is in on Wednesday."))
    eds.click("Desk 6")
    expect eds.address() == "/days/2027-03-03"
  })
}

test "what's ticked in the week's dialog is still ticked after going to pin a desk" {
  play(() => {
    tab = small_office().ann.open_tab("/")
    tab.click("Book Tuesday, Mar 2")
    tab.click(css("input[value=standing]"))
    tab.click("pin a desk")
    expect tab.address() == "/days/2027-03-02" and tab.is_checked(css("input[value=standing]"))

    // Those ticks were for that visit only.
    tab.click("Next day")
    expect not tab.is_checked(css("input[value=standing]"))
    tab.click("Previous day")
    expect not tab.is_checked(css("input[value=standing]"))
  })
}

test "a teammate's long name doesn't push the days out of the table" {
  play(() => {
    sample.Office { ann, bo, .. } = small_office()
    _ = bo.send(Server.account.rename(Edit.of("bo", "W".repeat(100))))
    friday = ann.open_tab("/").bounding_box(css("th:last-child"))
    expect friday.x + friday.width <= 1280.0
  })
}

test "a day is offered until its last desk is taken" {
  play(() => {
    sample.Office { admin, ann, bo, cy, di, ed, flo, .. } = small_office()
    for person in [bo, cy, di, ed, flo] { person.send(booking(tuesday)) }
    tab = ann.open_tab("/")
    expect tab.is_visible("1 desk free") and tab.is_enabled("Book Tuesday, Mar 2")
    admin.send(booking(tuesday))
    expect becomes_true(5s, () => tab.is_disabled("Book Tuesday, Mar 2"))
  })
}

test "a closed day shows if it has bookings, and the weekend shows the week to come" {
  play(() => {
    ann = small_office().ann
    ann.send(booking(thursday))
    set_calendar([1, 2])
    expect ann.send(Server.weeks.overview(none)).days.map(day => day.date)
      == [monday, tuesday, thursday]
    wait(5 * 24h)
    expect ann.open_tab("/").is_visible("Week of Mar 8")
  })
}

test "an empty office tells each person what comes next" {
  play(() => {
    expect signed_in("admin").open_tab("/").is_visible("Set up your office")
    expect invited("ann")
      .open_tab("/")
      .is_visible("The office manager hasn't placed any desks yet.")
  })
}

test "the first and last weeks of the calendar can be asked for" {
  play(() => {
    date = dates.day(each("0000-01-01", "9999-12-31"))
    expect not signed_in("admin").send(Server.weeks.overview(date)).days.is_empty()
  })
}
