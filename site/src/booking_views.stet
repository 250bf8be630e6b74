// The parts that show or change your own booking.
import calls
import editing { Draft }
import icons { Icon }
import locale
import time { Date }
import widgets/dialog
import ../../share/equipment { Equipment }
import ../../src/bookings { Choice, MyBooking }
import ../../src/days { Day, Seat }
import ../../src/desks { PlacedDesk }
import ./dates { day_name }
import ./equipment_views { EquipmentFields }
import ./seating_chart { desk_of, teammates_beside }

pub view MySeat(seat: Seat, day: Day, all_desks: [PlacedDesk]) {
  live beside = teammates_beside(seat, day.seats, all_desks).map(teammate => teammate.name)

  <div class="my-seat" role="status">
    <h2>
      if desk_of(seat, all_desks) is some(desk) {
        "Your desk: {desk.details.name}"
      } else {
        "Your desk has since been removed"
      }
    </h2>
    if not @beside.is_empty() { <p>"Next to {locale.list(@beside)}"</p> }
    if day.status is not :past { <small>{how_settled(seat.is_pinned, day.is_today)}</small> }
  </div>
}

table how_settled(is_pinned: Bool, is_today: Bool) -> Str {
  true  | _     => "Confirmed and pinned, so you won't be moved."
  false | true  => "Confirmed. Today you're moved only if there's no other way to fit everyone in."
  false | false => "Your day is confirmed. The desk may change as others book, unless you pin it."
}

pub view ChoiceFields(edit choice: Draft<Choice>, all_desks: List<PlacedDesk>) {
  live pinned = all_desks.first_where(desk => desk.id == @choice.pinned_desk_id.text())
  live by_name = all_desks.sorted_by(desk => (desk.details.name.size, desk.details.name[..]))

  <EquipmentFields legend="What do you need?" kinds={edit @choice.needs}/>
  <label>
    "Where?"
    <select aria-label="Where?" value={edit @choice.pinned_desk_id}>
      <option value="">"Near my team"</option>
      for desk in @by_name {
        <option value={desk.id}>"Pin desk {desk.details.name}"</option>
      }
    </select>
    <small>
      if @pinned is some(desk) {
        {equipment_views.in_words(desk.details.equipment)}
      } else {
        "To pin a desk, choose it here or on the plan."
      }
    </small>
  </label>
}

pub view CancelButton(date: Date, choice: Choice) {
  live decision = calls.deciding_on(choice)

  fn cancel() {
    is_sure = await dialog.confirm(
      "Cancel {day_name(date)}?",
      detail: "Your desk will be free for someone else.",
      accept: "Cancel the day",
      decline: "Keep it",
      is_destructive: true,
    )
    if is_sure { await Server.bookings.cancel(date, @decision.seen) }
  }

  <button
    type="button"
    class="ghost"
    aria-label="Cancel {day_name(date)}"
    on.click={await cancel()}
  >
    "Cancel day"
  </button>
}

// What was ticked in the dialog, on its way to that day's screen. In the address it would end up in
// the browser's history and in a proxy's log.
var ticks_on_the_way = Map<Date, List<Equipment>>()

pub fn dialog_ticks(date: Date) -> List<Equipment>? { @ticks_on_the_way.get(date) }
pub fn forget_dialog_ticks() { @ticks_on_the_way.clear() }

// A quick way to book, for someone who doesn't mind which desk they get.
pub view BookingDialog(date: Date, needs: List<Equipment>, on.close) {
  var draft = Draft<Choice>.blank().preset((edit blank) => blank.needs.set(needs))

  fn pass_ticks_on() {
    @ticks_on_the_way[date] = @draft.needs.value() else panic("any set of ticks is valid")
  }

  <dialog.Dialog aria-label="Book a day" on.close={on.close()}>
    <form
      edits={edit @draft}
      key={date}
      on.submit={
        await Server.bookings.book(date, form)
        on.close()
      }
    >
      <h2>{day_name(date)}</h2>
      <EquipmentFields legend="What do you need?" kinds={edit @draft.needs}/>
      <p class="muted">
        "We'll seat you near your team, or you can "
        <a href="/days/{date}" on.click={pass_ticks_on()}>"pin a desk"</a> "."
      </p>
      <footer>
        <button type="button" on.click={on.close()}>"Not now"</button>
        <button class="primary" autofocus>"Book this day"</button>
      </footer>
    </form>
  </dialog.Dialog>
}

pub view DeskLink(booking: MyBooking) {
  live is_pinned = booking.choice.pinned_desk_id is not none

  <a class="button desk-link" href="/days/{booking.date}">
    <Icon name={if @is_pinned { icons.pin } else { icons.check }}/>
    "Desk {booking.desk_name}"
    if @is_pinned { <span class="sr-only">"(pinned)"</span> }
  </a>
}
