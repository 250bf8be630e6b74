// Where people are seated when they book on the day itself, and so can't be moved afterward.
import server/scenarios { TestClient, wait }
import ./days
import ./main { play }
import ./helpers/accounts { signed_in }
import ./helpers/dates { monday }
import ./helpers/floors { add_desk, add_table }
import ./helpers/hiring { hire }
import ./helpers/requests { booking }
import ./helpers/summaries { who_sits }
import ./helpers/table_office { Clusters, TableOffice }

with scenarios

fn desk_today(person: TestClient) -> Text {
  person.send(Server.days.seating(monday)).seats.first_where(it => it.is_mine)?.desk_id else never
}

test "teams that book today get a table each, and nobody's desk changes" {
  set_time_limit(2m)
  play(() => {
    (tables, teams, size, seed) = each((4, 4, 4, 0), (16, 15, 5, 0), (16, 15, 5, 1))
    office = TableOffice(tables, team_sizes: List.filled(teams, size))
    office.form_teams()
    people = if seed == 0 { office.people() } else { office.shuffled_people(seed) }
    first_desks = people.map(person => {
      person.send(booking(monday))
      desk_today(person)
    })

    expect office.clusters(monday) == Clusters { present: teams * size }
    wait(5m)
    expect people.map(person => desk_today(person)) == first_desks
  })
}

test "a team's first person passes over a lone desk, unless it's the one that they need" {
  play(() => {
    [ann, bo, cy] = hire([("ann", "Design"), ("bo", "Design"), ("cy", "Sales")]) else never
    admin = signed_in("admin")
    _ = add_desk(admin, 1, [:standing])
    add_table(admin, column: 3, row: 1)
    for person in [ann, bo] { person.client.send(booking(monday)) }
    cy.client.send(booking(monday, [:standing]))
    expect who_sits(admin, monday) == "ann:2 bo:3 cy:1"
  })
}
