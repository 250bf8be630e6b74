// How well people are seated on dates that they didn't book one at a time.
import random
import server/scenarios { becomes_true, kill, start, wait }
import ./calendar { Weekday }
import ./main { play }
import ./helpers/dates { day, monday, set_clock, tuesday }
import ./helpers/requests { save_usual, set_calendar }
import ./helpers/summaries { who_sits }
import ./helpers/table_office { add_tables, Clusters, TableOffice }

with scenarios

fn expect_a_table_each(office: TableOffice, weekdays: [Weekday]) {
  dates = calendar.within_reach(monday)[1..].filter(date => weekdays.has(date.weekday()))
  expect dates.size == 8 * weekdays.size
  for date in dates {
    expect (date, office.clusters(date)) == (date, Clusters { present: office.people().size })
  }
}

test "15 teams of five get a table each, five minutes after they save or their weekdays reopen" {
  set_time_limit(5m)
  play(() => {
    office = TableOffice(tables: 16, team_sizes: List.filled(15, 5))
    office.form_teams()
    were_closed = each(false, true)
    if were_closed { set_calendar([1]) }
    for person in office.people() { _ = save_usual(person, [1, 2, 3, 4, 5]) }
    if were_closed { set_calendar() }
    wait(5m)
    expect_a_table_each(office, [1, 2, 3, 4, 5])
  })
}

test "12 teams of six that save in a shuffled order get a table each" {
  set_time_limit(5m)
  play(() => {
    office = TableOffice(tables: 16, team_sizes: List.filled(12, 6))
    office.form_teams()
    for person in office.shuffled_people(seed: 2) { _ = save_usual(person, [1, 2, 3, 4]) }

    wait(5m)
    expect_a_table_each(office, [1, 2, 3, 4])
  })
}

// The last thing to change a date's seating, out of those that change many dates at once.
type LastChange = saving | reopening | forming_teams | adding_tables

test "whatever changes many dates at once, teams that could each have a table soon do" {
  set_time_limit(5m)
  play(() => {
    last = each(LastChange.all)
    var rng = random.new(Int(last))
    team_sizes = List.filled_by(rng.between(8, 11), _ => rng.between(3, 6))
    tables = team_sizes.size + rng.below(2)
    early_tables = if last is :adding_tables { team_sizes.sum().ceil_div(6) } else { tables }
    office = TableOffice(early_tables, team_sizes)
    if last is not :forming_teams { office.form_teams() }

    weekdays: List<Weekday> = [2, 3, 4, 5, 6, 7]
    set_calendar(if last is :saving { weekdays } else { [1] })
    for person in office.shuffled_people(rng.below(1000)) { _ = save_usual(person, weekdays) }
    set_calendar(weekdays)
    if last is :forming_teams | :adding_tables { wait(5m) }
    if last is :forming_teams { office.form_teams() }
    add_tables(office.admin, early_tables, tables)

    // What's left to do isn't forgotten.
    kill()
    start([])
    wait(5m)
    expect_a_table_each(office, weekdays)
  })
}

test "a date whose search is still to come at midnight is left as it is" {
  set_time_limit(5m)
  play(() => {
    office = TableOffice(tables: 16, team_sizes: List.filled(15, 5))
    office.form_teams()
    set_calendar([1])
    for person in office.people() { _ = save_usual(person, [2]) }
    set_calendar()
    expect becomes_true(1m, () => office.clusters(tuesday).present == 75)
    expect office.clusters(tuesday).split > 0
    seating = who_sits(office.admin, tuesday)

    kill()
    set_clock(tuesday, 0s)
    start([])
    wait(5m)
    expect who_sits(office.admin, tuesday) == seating
    expect office.clusters(day("2027-03-09")) == Clusters { present: 75 }
  })
}
