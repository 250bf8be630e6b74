// All of your bookings from today on, your usual days, and those of them that were missed.
import icons { Icon }
import locale
import ../../src/bookings { MyBooking }
import ../../src/usual_days { MissedDay, Routine }
import ./booking_views { CancelButton, DeskLink }
import ./dates { day_name }
import ./equipment_views
import ./layout { Shell }
import ./usual_days_form { UsualDaysForm }

view MyDaysScreen() at "/my-days" in Shell {
  live upcoming = await Server.bookings.upcoming()
  live usual = await Server.usual_days.mine()
  live missed = await Server.usual_days.missed()

  <title>"My days"</title>
  <h1>"My days"</h1>
  <div class="my-days">
    <Fold title="Usual days" summary={weekdays_in_words(@usual.routine)} verb="Change">
      <UsualDaysForm saved={@usual}/>
    </Fold>
    <div class="stack">
      if not @missed.is_empty() {
        <Fold
          title="Missed days"
          summary={@missed.size.with_noun("day", "days")}
          verb="See why"
          class="missed-fold"
        >
          <MissedDays missed={@missed}/>
        </Fold>
      }
      <ConfirmedDays upcoming={@upcoming}/>
    </div>
  </div>
}

// On a narrow screen this is one line until it's opened, so that the confirmed days start on the
// first screen. A wide one just shows what's in it.
view Fold(title: Str, summary: Str, verb: Str, children: view(), ...div) {
  var is_open = false

  <div ...>
    <button
      type="button"
      class="plain fold"
      aria-expanded={@is_open}
      on.click={@is_open = not @is_open}
    >
      <span><strong>{title}</strong>" "<small>{summary}</small></span>
      " "
      <span class="with-icon">
        if @is_open {
          "Hide" <Icon name={icons.chevron_up}/>
        } else {
          {verb} <Icon name={icons.chevron_down}/>
        }
      </span>
    </button>
    children()
  </div>
}

fn weekdays_in_words(routine: Routine) -> Text {
  if routine.weekdays.is_empty() { return "None chosen" }
  locale.list(routine.weekdays.map(weekday => locale.weekday_name(weekday)))
}

view ConfirmedDays(upcoming: [MyBooking]) {
  <div class="confirmed-days">
    <h2>"Confirmed days"</h2>
    if upcoming.is_empty() {
      <div class="empty">
        <p>"You have no days coming up."</p>
        <a class="button" href="/">"See when your team is in"</a>
      </div>
    }
    <ul class="list" tabindex="-1">
      for booking in upcoming {
        <li>
          <div>
            <strong>{day_name(booking.date)}</strong>
            if booking.is_usual { " " <span class="badge">"Usual"</span> }
            <small>{equipment_views.in_words(booking.choice.needs)}</small>
            if booking.has_unmet_needs {
              <small class="warning">"Your new needs couldn't be met that day."</small>
            }
          </div>
          <DeskLink booking={booking}/>
          <CancelButton date={booking.date} choice={booking.choice}/>
        </li>
      }
    </ul>
  </div>
}

view MissedDays(missed: [MissedDay]) {
  <div class="card stack missed-days">
    <hgroup>
      <h2>"Missed days"</h2>
      <p>
        "You aren't booked on these. Save your usual days again to retry any that were refused."
      </p>
    </hgroup>
    <ul class="list">
      for day in missed {
        <li>
          <div><strong>{day_name(day.date)}</strong><small>{day.reason}</small></div>
          <a class="button" href="/days/{day.date}" aria-label="See {day_name(day.date)}">
            "See day"
          </a>
        </li>
      }
    </ul>
  </div>
}
