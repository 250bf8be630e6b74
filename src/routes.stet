// The server's routes.
import server/backend
import server/http
import ./account
import ./account_mail
import ./bookings
import ./days
import ./desks
import ./holidays
import ./office
import ./people
import ./reset
import ./state { database }
import ./teams
import ./usual_days
import ./weeks

pub fn config() -> http.Config {
  http.Config {
    logged_params: ["id"],  // The log shows each mutation's id, so it mustn't be a secret.
  }
}

// A file's add_routes serves its queries and mutations.
pub fn add(edit router: backend.Router) {
  account.add_routes(edit router)
  bookings.add_routes(edit router)
  days.add_routes(edit router)
  desks.add_routes(edit router)
  holidays.add_routes(edit router)
  office.add_routes(edit router)
  people.add_routes(edit router)
  reset.add_routes(edit router)
  teams.add_routes(edit router)
  usual_days.add_routes(edit router)
  weeks.add_routes(edit router)
  backend.add_sign_out(edit router, database)
  router.background(() => account_mail.send_links(database))
  router.background(() => state.keep_booking_and_scheduling())
  router.background(() => state.keep_following_up())
}

// Says who sent each request.
pub fn identify(request: backend.Credentials) -> backend.Identity {
  backend.identify(request, database.members())
}
