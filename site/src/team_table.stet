// A row for each of your teammates, with a tick on the days that they're in.
import fields
import icons { Icon }
import locale
import extra/data_table
import ../../src/teams { Team }
import ../../src/weeks { DaySummary, Week }
import ./team_views { PersonName }

data Teammate { id: Text, name: Text }

Teammate is fields.Fields

fn column_for(day: DaySummary) -> data_table.Column {
  label: Text = "{locale.date(day.date, :short_weekday)} {day.date.day}"
  data_table.column("{day.date}", label, sortable: false, has_data: false)
}

pub view TeamTable(team: Team, week: Week) {
  live rows = week.teammates.map(person => Teammate { id: person.id, name: person.name })
  live columns =
    [data_table.column("name", "Teammate", cell_class: "wrap")] + week.days.map(column_for)
  live table = data_table.table(@rows, row => row.id, @columns)

  <section class="team-{team.color}">
    <h2>"{team.name}'s week"</h2>
    <data_table.Table table={@table} label="Teammates" cards={false} class="ticks">
      view cell(row, field) {
        if week.days.first_where(day => "{day.date}" == field) is some(day) {
          <Tick is_in={day.teammates_in.any(person => person.id == row.id)}/>
        } else {
          <PersonName name={row.name}/>
        }
      }
    </data_table.Table>
    if @table.page_count > 1 { <data_table.Footer table={@table}/> }
  </section>
}

view Tick(is_in: Bool) {
  if is_in {
    <span class="tick"><Icon name={icons.check}/><span class="sr-only">"In"</span></span>
  } else {
    <span class="sr-only">"Out"</span>
  }
}
