// Where a manager adds and removes holidays.
import calls
import fields
import icons { Icon }
import locale
import extra/data_table
import widgets/dialog
import ../../src/holidays { Holiday }
import ./layout { Field }

data HolidayRow { id: Text, date: Text, name: Text }

HolidayRow is fields.Fields

fn HolidayRow.new(holiday: Holiday) -> HolidayRow {
  HolidayRow { id: "{holiday.date}", date: locale.date(holiday.date, :full), name: holiday.name }
}

pub view Holidays(upcoming: List<Holiday>) {
  live rows = upcoming.map(holiday => HolidayRow(holiday))
  live columns = [
    data_table.column("date", "Date", sortable: false),
    data_table.column("name", "Name", sortable: false, cell_class: "wrap"),
    data_table.actions_column("Actions"),
  ]
  live table = data_table.table(@rows, row => row.id, @columns)

  <div class="card stack short-form holidays">
    <hgroup>
      <h2>"Holidays"</h2>
      <p>
        "Nobody can book a holiday. Anyone who has already booked that date has to cancel first."
      </p>
    </hgroup>
    <form
      on.submit={
        await Server.holidays.add(form)
        form.reset()
      }
    >
      <Field label="Holiday's date" name="date" type="date" required/>
      <Field label="Holiday's name" name="name" required autocomplete="off"/>
      <footer><button>"Add holiday"</button></footer>
    </form>
    <data_table.Table table={@table} label="Holidays" empty="There are no holidays coming up.">
      view cell(row, field) {
        match (field, upcoming.first_where(holiday => "{holiday.date}" == row.id)) {
          ("actions", some(holiday)) => <RemoveButton holiday={holiday}/>
          else => "{@table.cell_text(row, field)}"
        }
      }
    </data_table.Table>
    if @table.page_count > 1 { <data_table.Footer table={@table}/> }
  </div>
}

view RemoveButton(holiday: Holiday) {
  live decision = calls.deciding_on(holiday)

  fn remove() {
    is_sure = await dialog.confirm(
      "Remove {holiday.name}?",
      detail: "If its weekday is open, {locale.date(holiday.date)} can then be booked, and usual days may fill it.",
      accept: "Remove it",
      is_destructive: true,
    )
    if is_sure { await Server.holidays.remove(@decision.seen) }
  }

  <button
    class="ghost icon small"
    aria-label="Remove {holiday.name}, {locale.date(holiday.date)}"
    data-tip="Remove"
    on.click={await remove()}
  >
    <Icon name={icons.trash_2}/>
  </button>
}
