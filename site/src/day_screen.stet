// One day: the seating, the form to book it, and who is in.
import editing { Draft }
import icons
import time { Date }
import widgets/toasts
import ../../src/bookings { Choice }
import ../../src/days { Day }
import ../../src/desks { PlacedDesk }
import ./attendance_table { AttendanceTable }
import ./booking_views { CancelButton, ChoiceFields, MySeat }
import ./dates { ArrowLink, day_name }
import ./layout { Shell }
import ./seating_chart { SeatingChart, teammates_beside }

view DayScreen(date: Date) at "/days/{date}" in Shell {
  live day = await Server.days.seating(date)
  live all_desks = await Server.desks.list()
  live in_company =
    @day.seats.count(seat => not teammates_beside(seat, @day.seats, @all_desks).is_empty())

  <title>{day_name(date)}</title>
  <header>
    <hgroup>
      <h1>
        {day_name(date)} if @day.is_today { " " <span class="badge primary">"Today"</span> }
      </h1>
      <p>
        "{@day.seats.size} of {@all_desks.size.with_noun("desk", "desks")} taken"
        if @in_company > 0 { " · {@in_company} people next to a teammate" }
      </p>
    </hgroup>
    <nav class="row" aria-label="Days">
      if @day.previous_date is some(other) {
        <ArrowLink label="Previous day" icon={icons.chevron_left} href="/days/{other}"/>
      }
      <a class="button" href="/?week={date}">"Whole week"</a>
      if @day.next_date is some(other) {
        <ArrowLink label="Next day" icon={icons.chevron_right} href="/days/{other}"/>
      }
    </nav>
  </header>
  if @day.holiday_name is some(name) {
    <div class="empty"><h2 class="holiday">"Closed: {name}"</h2></div>
  } else if @all_desks.is_empty() {
    <p class="empty">"The office manager hasn't placed any desks yet."</p>
  } else {
    <DayPlanner day={@day} all_desks={@all_desks}/>
  }
  if not @day.seats.is_empty() {
    <AttendanceTable seats={@day.seats} all_desks={@all_desks}/>
  }
}

// The chart and the form share a draft, so that a tick marks the desks that lack it, and a click on
// a desk chooses it.
view DayPlanner(day: Day, all_desks: List<PlacedDesk>) {
  var dialog_ticks = booking_views.dialog_ticks(day.date)

  // A new booking's ticks are a preset, or the form would follow them as it does a saved value.
  var draft = Draft.of(copy day.my_choice else Choice {}).preset((edit new) => {
    if day.my_choice is none { new.needs.set(@dialog_ticks else day.my_last_needs) }
  })

  live obstacle = why_not_bookable(day)
  live choice = if @obstacle is none { @draft.value() } else { none }

  task arrive { booking_views.forget_dialog_ticks() }

  fn toggle_pin(desk_id: Text) {
    chosen = @choice else return
    @draft.pinned_desk_id.set(if chosen.pinned_desk_id == desk_id { none } else { some(desk_id) })
  }

  <div class="with-sidebar">
    <SeatingChart
      all_desks={all_desks}
      seats={day.seats}
      choice={@choice}
      on.pick={toggle_pin(value)}
    />
    <aside class="card stack">
      if day.seats.first_where(seat => seat.is_mine) is some(seat) {
        <MySeat seat={seat} day={day} all_desks={all_desks}/>
      } else if @obstacle is none {
        <h2>"Coming in?"</h2>
      }
      if @obstacle is some(reason) {
        <p class="muted">{reason}</p>
      } else {
        <form
          edits={edit @draft}
          key={day.my_choice is none}
          on.submit={
            if day.my_choice is none {
              // allow(unchecked-edit): `book` only adds, and refuses a day that's already booked.
              await Server.bookings.book(day.date, form)
              @dialog_ticks = none
            } else {
              await Server.bookings.change(day.date, form)
              toasts.show("Your booking is saved.", kind: :success)
            }
          }
        >
          <ChoiceFields choice={edit @draft} all_desks={all_desks}/>
          if day.my_choice is some(saved) {
            if @choice?.pinned_desk_id != saved.pinned_desk_id {
              <small class="warning" role="status">"This choice of desk isn't saved yet."</small>
            }
            <div class="row">
              <button class="primary">"Save changes"</button>
              <CancelButton date={day.date} choice={saved}/>
            </div>
          } else {
            <button class="primary">"Book this day"</button>
          }
        </form>
      }
    </aside>
  </div>
}

fn why_not_bookable(day: Day) -> Text? {
  match (day.status, day.my_choice) {
    (:past, _) => "This day has passed. It's drawn with today's desks and teams."
    (:closed, none) => "The office is closed on this day."
    (:too_early, none) => "It's too early to book this day."
    else => none
  }
}
