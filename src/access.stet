// Who may see what. Queries get their rows from these functions, and don't test the user
// themselves.
part of state

// Everyone who works here may see the floor. The desks come with their ids, in reading order.
pub fn State.visible_desks(self, _user: User) -> List<(Text, Desk)> {
  @desks.all_by(it => it.square).to_list()
}

pub fn State.visible_teams(self, _user: User) -> List<(Text, Team)> { @teams.all().to_list() }

// The people who work here now, including the user.
pub fn State.colleagues(self, _user: User) -> List<(Text, Employee)> {
  @employees.all().to_list().filter(((_, employee)) => not employee.has_left)
}

// All that colleagues may know of a booking. It leaves out what its owner needs.
pub data Attendance { person_id: Text, desk_id: Text, is_pinned: Bool }

pub fn State.attendance(self, _user: User, date: Date) -> List<Attendance> {
  rows = @bookings.all().under(date).to_list()
  rows.map((((_, person_id), booking)) => Attendance {
    person_id,
    desk_id: booking.desk_id,
    is_pinned: booking.is_pinned,
  })
}

pub fn State.own_booking(self, user: User, date: Date) -> Booking? {
  @bookings.get((date, user.id))
}

pub fn State.own_days(self, user: User, first_day: Date) -> List<Date> {
  @days_of(user.id, first_day)
}

pub fn State.own_last_needs(self, user: User) -> List<Equipment> {
  @last_needs.get(user.id) else []
}

pub fn State.own_usual_days(self, user: User) -> UsualDays? { @usual_days.get(user.id) }

pub fn State.own_usual_dates(self, user: User, today: Date) -> List<Date> {
  @usual_dates_of(user.id, today)
}

// Whether this usual booking has kept its old needs, because the new ones couldn't be met.
pub fn State.has_own_unmet_needs(self, user: User, date: Date) -> Bool {
  booking = @bookings.get((date, user.id)) else return false
  booking.is_usual
    and @refusals.has((date, user.id))
    and @usual_days.get(user.id)?.needs != booking.needs
}

pub type Miss = canceled | refused(NoRoom)

// Why the user isn't booked on this date, if it's on one of their usual weekdays. Nobody misses a
// holiday.
pub fn State.own_miss(self, user: User, date: Date) -> Miss? {
  key = (date, user.id)
  usual = try @usual_days.get(user.id)
  if not usual.includes(date) or @bookings.has(key) or @holidays.has(date) { return none }
  if @cancellations.has(key) { :canceled } else { :refused(try @refusals.get(key)?.reason) }
}

// The first day from `today` on which this desk is pinned, and the id of the person who pinned it.
pub fn State.next_pin(self, _staff: Staff, desk_id: Str, today: Date) -> (Date, Text)? {
  @bookings_at(desk_id, today).first_where(((_, booking)) => booking.is_pinned)?.0
}

pub fn State.has_bookings(self, _staff: Staff, from: Date, until: Date) -> Bool {
  @is_booked_between(from, until)
}

pub fn State.headcount(self, _staff: Staff, date: Date) -> Int { @bookings.count_under(date) }
