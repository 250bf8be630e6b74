// These tests break each rule in `State.rules` on purpose. The mutations never do, so nothing else
// would notice if a rule were weakened or removed.

import ./calendar
import ./helpers/dates { day, monday, saturday, thursday, tuesday, wednesday }

const manager = Role.staff.rank()

// It's Tuesday. Bo has pinned the window, and Cy needs a monitor. Bo was in on Monday too.
// Di's usual days are Tuesday, Thursday and Saturday. They've booked her for this Thursday, and she
// has booked the next by hand. She has canceled the one after. There was a holiday last Friday, and
// there's another on the last Thursday of March.
fn sample_state() -> State {
  var sample = State {}
  sample.desks.insert("plain", desk_at(1, []))
  sample.desks.insert("window", desk_at(2, []))
  sample.desks.insert("screen", desk_at(3, [:monitor]))
  sample.desks.insert("spare screen", desk_at(4, [:monitor]))
  sample.teams.insert("design", Team { name: "Design", color: 0 })
  sample.employees.insert("bo", Employee { name: "Bo", team_id: "design" })
  sample.bookings.insert((monday, "bo"), bos)
  sample.bookings.insert((tuesday, "bo"), bos)
  sample.bookings.insert((tuesday, "cy"), cys)
  sample.usual_days.insert("di", dis_days)
  sample.bookings.insert((thursday, "di"), dis)
  sample.bookings.insert((next_thursday, "di"), Booking { ..dis, is_usual: false })
  sample.cancellations.insert((canceled_thursday, "di"), ())
  for date in [past_holiday, holiday] { sample.holidays.insert(date, "Founders' day") }
  sample
}

const next_tuesday = day("2027-03-09")
const next_thursday = day("2027-03-11")
const canceled_thursday = day("2027-03-18")
const past_holiday = day("2027-02-26")
const holiday = day("2027-03-25")
const dis_weekdays: List<Weekday> = [2, 4, 6]

const dis_days = UsualDays {
  since: Map.of(dis_weekdays, weekday => (weekday, 1)),
  needs: [:monitor],
  save_number: 1,
}

const bos = Booking { desk_id: "window", needs: [], is_pinned: true }
const cys = Booking { desk_id: "screen", needs: [:monitor], is_pinned: false }
const dis = Booking { ..cys, desk_id: "spare screen", is_usual: true }

fn desk_at(column: grid.Column, kinds: List<Equipment>) -> Desk {
  Desk { name: "{column}", square: Square { column, row: 1 }, equipment: kinds }
}

// Returns whether the rules let `user_id` make this edit to the sample, at that time of day in UTC.
fn is_allowed(user_id: Str, role: Int = 0, at: Duration = 0h, make_edit: fn(edit State)) -> Bool {
  before = sample_state()
  var after = copy before, tx = saved_state.fake_tx(user_id, tuesday.start_of_day() + at, role)
  make_edit(edit after)
  saved_state.run_rules(before, after, edit tx)
  tx.broken_rule is none
}

test "only a manager changes who is in a team" {
  in_design = Employee { name: "Ann", team_id: "design" }
  expect is_allowed("ann", current => current.employees.put("ann", Employee { name: "Ann" }))
  expect not is_allowed("bo", current => current.employees.put("ann", Employee { name: "Ann" }))
  expect not is_allowed("ann", current => current.employees.put("ann", in_design))
  expect is_allowed("bo", manager, current => current.employees.put("ann", in_design))
}

test "someone may change their own name, but can't leave their team" {
  renamed = Employee { name: "Bob", team_id: "design" }
  expect is_allowed("bo", current => current.employees.put("bo", renamed))
  expect not is_allowed("cy", current => current.employees.put("bo", renamed))
  expect not is_allowed("bo", current => current.employees.put("bo", Employee { name: "Bo" }))
}

test "everyone's team exists" {
  in_sales = Employee { name: "Ann", team_id: "sales" }
  expect not is_allowed("bo", manager, current => current.employees.put("ann", in_sales))
  expect not is_allowed("bo", manager, current => current.teams.remove("design"))
}

test "only a manager changes the teams" {
  sales = Team { name: "Sales", color: 1 }
  expect is_allowed("bo", manager, current => current.teams.put("sales", sales))
  expect not is_allowed("bo", current => current.teams.put("sales", sales))
}

test "only a manager changes the desks" {
  expect is_allowed("bo", manager, current => current.desks.remove("plain"))
  expect not is_allowed("bo", current => current.desks.remove("plain"))
}

test "only a manager changes the calendar" {
  expect is_allowed("bo", manager, current => { current.calendar.open_days = [1] })
  expect not is_allowed("bo", current => { current.calendar.open_days = [1] })
}

fn cancel_for_bo(edit current: State, date: Date) {
  current.bookings.remove((date, "bo"))
  current.cancellations.put((date, "bo"), ())
}

test "nobody loses a confirmed day, unless they cancel it or leave" {
  expect is_allowed("bo", current => cancel_for_bo(edit current, tuesday))
  expect not is_allowed("cy", each(0, manager), current => current.bookings.remove((tuesday, "bo")))
  expect is_allowed("cy", manager, current => {
    current.employees.put("bo", Employee { name: "Bo", has_left: true })
    current.bookings.remove((tuesday, "bo"))
  })
}

test "people make only their own choices" {
  changed = each(Booking { ..cys, needs: [] }, Booking { ..cys, is_pinned: true })
  date = each(tuesday, wednesday)
  expect is_allowed("cy", current => current.bookings.put((date, "cy"), changed))
  expect not is_allowed("bo", manager, current => current.bookings.put((date, "cy"), changed))
}

test "nobody is moved from a pinned desk" {
  moved = Booking { ..bos, desk_id: "plain" }
  expect is_allowed("bo", current => current.bookings.put((tuesday, "bo"), moved))
  expect not is_allowed("cy", manager, current => current.bookings.put((tuesday, "bo"), moved))
}

// What a slip might do to Bo's pinned Tuesday.
fn upset_bos_day(edit current: State) {
  upset: Booking? =
    each(none, Booking { ..bos, desk_id: "plain" }, Booking { ..bos, is_pinned: false })

  match upset {
    some(booking) => current.bookings.put((tuesday, "bo"), booking)
    none => cancel_for_bo(edit current, tuesday)
  }
}

test "booking one day can't upset another of your own" {
  expect not is_allowed("bo", current => {
    current.bookings.put((wednesday, "bo"), bos)
    upset_bos_day(edit current)
  })

  expect not is_allowed("cy", current => {
    current.bookings.put((wednesday, "cy"), cys)
    current.bookings.put((tuesday, "cy"), Booking { ..cys, needs: [] })
  })
}

type OfficePart = desks | teams | employees | calendar

fn change_office(edit current: State, changed: OfficePart) {
  match changed {
    :desks => current.desks.put("new", desk_at(9, []))
    :teams => current.teams.put("sales", Team { name: "Sales", color: 1 })
    :employees => current.employees.put("bo", Employee { name: "Bo" })
    :calendar => current.calendar.open_days = [1]
  }
}

test "a manager's change to the office may reseat them, but can't upset their own day" {
  changed = each(OfficePart.all)
  expect is_allowed("cy", manager, current => {
    change_office(edit current, changed)
    current.bookings.put((tuesday, "cy"), Booking { ..cys, desk_id: "spare screen" })
  })

  expect not is_allowed("bo", manager, current => {
    change_office(edit current, changed)
    upset_bos_day(edit current)
  })
}

test "a pinned desk stays where it is" {
  expect is_allowed("cy", manager, current => current.desks.put("screen", desk_at(9, [:monitor])))
  expect not is_allowed("cy", manager, current => current.desks.put("window", desk_at(9, [])))
  expect not is_allowed("cy", manager, current => current.desks.remove("window"))
}

test "a desk that's given has what's needed" {
  desk_id = each("spare screen", "plain", "missing")
  moved = Booking { ..cys, desk_id }
  expect is_allowed("bo", current => current.bookings.put((tuesday, "cy"), moved))
    == (desk_id == "spare screen")
}

test "a booked desk keeps what's needed" {
  expect not is_allowed("bo", manager, current => current.desks.put("screen", desk_at(3, [])))
  expect not is_allowed("bo", manager, current => current.desks.remove("screen"))
}

test "a day that has passed never changes" {
  expect not is_allowed("bo", current => cancel_for_bo(edit current, monday))
  expect not is_allowed("cy", current => current.bookings.put((monday, "cy"), cys))
}

test "a new time zone doesn't end or reopen a booked day" {
  expect is_allowed("bo", manager, current => { current.calendar.time_zone = "Europe/Paris" })
  expect not is_allowed("bo", manager, current => { current.calendar.time_zone = "America/Lima" })
  expect not is_allowed("bo", manager, at: 23h, current => {
    current.calendar.time_zone = "Europe/Paris"
  })
}

// Returns whether the rules allow a move between these zones at this time of day in UTC.
fn may_change_zone(from: Text, to: Text, date: Date, at: Duration) -> Bool {
  var before = sample_state(), tx = saved_state.fake_tx("bo", date.start_of_day() + at, manager)
  before.calendar.time_zone = from
  var after = copy before
  after.calendar.time_zone = to
  saved_state.run_rules(before, after, edit tx)
  tx.broken_rule is none
}

test "a new time zone doesn't end or reopen a holiday, even by skipping over it" {
  // At 10:30 in UTC, it's still the day before in the first, and the day after in the second.
  (west, east) = ("Pacific/Pago_Pago", "Pacific/Kiritimati")
  (from, to) = each((west, east), (east, west))
  dates = day("2027-03-24").through(day("2027-03-27"))
  expect dates.map(date => may_change_zone(from, to, date, 630m)) == [true, false, false, true]
}

test "only your own ticks are remembered for you" {
  expect is_allowed("bo", current => current.last_needs.put("bo", [:dock]))
  expect not is_allowed("cy", manager, current => current.last_needs.put("bo", [:dock]))
}

test "only you choose your usual days" {
  owner = each("di", "ed")
  changed = UsualDays { ..dis_days, needs: [] }
  expect is_allowed(owner, current => current.usual_days.put(owner, changed))
  expect not is_allowed(each("bo", ""), manager, current => current.usual_days.put(owner, changed))
}

test "usual days book only what was saved, whoever makes the change" {
  caller = each("di", "bo", "")
  expect is_allowed(caller, current => current.bookings.put((next_tuesday, "di"), dis))
  expect not is_allowed(caller, current => current.bookings.put((next_tuesday, "bo"), dis))
  for date in [tuesday, wednesday, saturday, next_thursday, canceled_thursday] {
    expect not is_allowed(caller, current => current.bookings.put((date, "di"), dis))
  }

  for wrong in [Booking { ..dis, needs: [] }, Booking { ..dis, is_pinned: true }] {
    expect not is_allowed(caller, current => current.bookings.put((next_tuesday, "di"), wrong))
  }
}

test "only you can turn a usual day into one by hand" {
  by_hand = Booking { ..dis, is_usual: false }
  expect is_allowed("di", current => current.bookings.put((thursday, "di"), by_hand))
  expect not is_allowed("bo", manager, current => current.bookings.put((thursday, "di"), by_hand))
}

test "a date that you cancel is never forgotten, and nobody can cancel one for you" {
  expect not is_allowed("bo", current => current.bookings.remove((tuesday, "bo")))
  expect not is_allowed(
    each("di", "bo"),
    manager,
    current => current.cancellations.remove((canceled_thursday, "di")),
  )
  expect not is_allowed(
    "bo",
    manager,
    current => current.cancellations.put((next_tuesday, "di"), ()),
  )
}

test "dropping a weekday frees only its owner's usual days" {
  (caller, date) = (each("di", ""), each(thursday, next_thursday))
  expect not is_allowed(caller, current => current.bookings.remove((date, "di")))
  expect (caller == "di" and date == thursday) == is_allowed(caller, current => {
    current.usual_days.put("di", UsualDays { ..dis_days, since: Map() })
    current.bookings.remove((date, "di"))
  })
}

test "a manager can end someone's usual days only by marking them as having left" {
  has_left = each(true, false)
  expect has_left == is_allowed("bo", manager, current => {
    current.employees.put("di", Employee { name: "Di", has_left })
    current.usual_days.remove("di")
  })
}

type HolidayChange = add | rename | remove

fn change_holiday(edit current: State, change: HolidayChange) {
  match change {
    :add => current.holidays.insert(wednesday, "Moving day")
    :rename => current.holidays.put(holiday, "Moving day")
    :remove => current.holidays.remove(holiday)
  }
}

test "only a manager changes the holidays" {
  change = each(HolidayChange.all)
  expect is_allowed("bo", manager, current => change_holiday(edit current, change))
  expect not is_allowed("bo", current => change_holiday(edit current, change))
}

test "nobody is booked on a holiday, whichever comes first" {
  wanted = each(dis, Booking { ..dis, is_usual: false })
  expect is_allowed("di", current => current.bookings.put((next_tuesday, "di"), wanted))
  expect not is_allowed("di", current => current.bookings.put((holiday, "di"), wanted))
  expect not is_allowed("bo", manager, current => current.holidays.insert(thursday, "Moving day"))
}

test "adding or removing a holiday changes no booking" {
  expect not is_allowed("bo", manager, current => {
    change_holiday(edit current, each(HolidayChange.all))
    current.bookings.put((tuesday, "cy"), Booking { ..cys, desk_id: "spare screen" })
  })
}

test "a day that has passed never gains or loses a holiday" {
  expect not is_allowed("bo", manager, current => current.holidays.remove(past_holiday))
  expect not is_allowed(
    "bo",
    manager,
    current => current.holidays.insert(day("2027-02-25"), "Late"),
  )
}
