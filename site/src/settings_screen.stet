// Where a manager sets the office's calendar and its holidays.
import editing { Draft }
import locale
import widgets/toasts
import ../../src/holidays
import ../../src/office
import ./holiday_views { Holidays }
import ./layout { ManagerShell }

view SettingsScreen() at "/settings" in ManagerShell {
  live saved = await Server.office.settings()
  live zones = await Server.office.time_zones()
  live upcoming = await Server.holidays.upcoming()
  var draft = Draft.of(@saved)

  <title>"Settings"</title>
  <h1>"Settings"</h1>
  <form
    class="card short-form"
    edits={edit @draft}
    key={1}
    on.submit={
      await Server.office.update(form)
      toasts.show("The settings are saved.", kind: :success)
    }
  >
    <label>
      "Time zone"
      <select aria-label="Time zone" value={edit @draft.time_zone}>
        for zone in @zones { <option value={zone}>{zone}</option> }
      </select>
      <small>"A day can be booked until midnight there."</small>
    </label>
    <fieldset class="boxes">
      <legend>"Open on"</legend>
      for weekday in 1..=7 {
        <label>
          <input type="checkbox" value="{weekday}" checked={edit @draft.open_days}/>
          {locale.weekday_name(weekday)}
        </label>
      }
    </fieldset>
    <small class="muted">"Closing a day stops new bookings, and keeps those already made."</small>
    <footer><button class="primary">"Save"</button></footer>
  </form>
  <Holidays upcoming={@upcoming}/>
}
