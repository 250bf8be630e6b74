// Who is in on a day, for finding a colleague.
import fields
import extra/data_table { DataTable }
import ../../src/days { Seat }
import ../../src/desks { PlacedDesk }
import ./seating_chart { desk_of, teammates_beside }
import ./team_views { PersonName, TeamBadge }

data Attendee { id: Text, name: Text, team: Text, desk: Text, beside: Text }

Attendee is fields.Fields

fn Attendee.new(seat: Seat, seats: [Seat], all_desks: [PlacedDesk]) -> Attendee {
  desk: Text = desk_of(seat, all_desks)?.details.name else "Removed"
  Attendee {
    id: seat.person_id,
    name: seat.name,
    team: seat.team?.name else "",
    desk: if seat.is_pinned { "{desk}, pinned" } else { desk },
    beside: teammates_beside(seat, seats, all_desks).map(other => other.name).join(", "),
  }
}

pub view AttendanceTable(seats: List<Seat>, all_desks: List<PlacedDesk>) {
  live rows = seats.map(seat => Attendee(seat, seats, all_desks))
  live columns = [
    data_table.column("name", "Name", cell_class: "wrap"),
    data_table.column("team", "Team", cell_class: "wrap"),
    data_table.column("desk", "Desk"),
    data_table.column(
      "beside",
      "Teammates next to them",
      sortable: false,
      cell_class: "wrap",
      searchable: false,
    ),
  ]
  live table = data_table.table(@rows, row => row.id, @columns)

  <section>
    <h2>"Who's in"</h2>
    <DataTable table={@table} label="People">
      view cell(row, field) {
        match (field, seats.first_where(seat => seat.person_id == row.id)?.team) {
          ("name", _) => <PersonName name={row.name}/>
          ("team", some(team)) => <TeamBadge team={team}/>
          else => "{@table.cell_text(row, field)}"
        }
      }
    </DataTable>
  </section>
}
