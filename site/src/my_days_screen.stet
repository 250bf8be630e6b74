// All of your bookings from today on.
import ../../src/bookings
import ./booking_views { CancelButton, DeskLink }
import ./dates { day_name }
import ./equipment_views
import ./layout { Shell }

view MyDaysScreen() at "/my-days" in Shell {
  live upcoming = await Server.bookings.upcoming()

  <title>"My days"</title>
  <h1>"My days"</h1>
  if @upcoming.is_empty() {
    <div class="empty">
      <p>"You have no days coming up."</p>
      <a class="button" href="/">"See when your team is in"</a>
    </div>
  }
  <ul class="list my-days" tabindex="-1">
    for booking in @upcoming {
      <li>
        <div>
          <strong>{day_name(booking.date)}</strong>
          <small>{equipment_views.in_words(booking.choice.needs)}</small>
        </div>
        <DeskLink booking={booking}/>
        <CancelButton date={booking.date} choice={booking.choice}/>
      </li>
    }
  </ul>
}
