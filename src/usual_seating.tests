// How well people are seated on dates that they didn't book one at a time.
import server/scenarios { wait }
import ./calendar { monday, Weekday }
import ./main { play }
import ./table_office { Clusters, TableOffice }
import ./usual_days { save_usual, set_calendar }

with scenarios

fn expect_a_table_each(office: TableOffice, weekdays: [Weekday]) {
  dates = calendar.within_reach(monday)[1..].filter(date => weekdays.has(date.weekday()))
  expect dates.size == 8 * weekdays.size
  for date in dates {
    expect (date, office.clusters(date)) == (date, Clusters { present: office.people.size })
  }
}

test "15 teams of five get a table each, five minutes after they save or their weekdays reopen" {
  set_time_limit(5m)
  play(() => {
    office = TableOffice(tables: 16, team_sizes: List.filled(15, 5))
    office.form_teams()
    were_closed = each(false, true)
    if were_closed { set_calendar([1]) }
    for person in office.people { _ = save_usual(person, [1, 2, 3, 4, 5]) }
    if were_closed { set_calendar() }
    wait(5m)
    expect_a_table_each(office, [1, 2, 3, 4, 5])
  })
}

test "12 teams of six that save in a shuffled order get a table each" {
  set_time_limit(5m)
  play(() => {
    office = TableOffice(tables: 16, team_sizes: List.filled(12, 6))
    office.form_teams()
    for person in office.shuffled_people(seed: 2) { _ = save_usual(person, [1, 2, 3, 4]) }

    wait(5m)
    expect_a_table_each(office, [1, 2, 3, 4])
  })
}
