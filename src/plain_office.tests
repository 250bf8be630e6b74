// The rules in NOTES.md, written the slow and obvious way, for busy_week.tests to compare the
// server with. It says exactly which requests are accepted, and shares no logic with the server.
import time { Date }
import ../share/equipment { Equipment }
import ../share/grid { Square }
import ./bookings { Choice }
import ./calendar { Weekday }
import ./usual_days { Routine }

pub type Request =
  | book(Date, Choice)
  | change(Date, Choice)
  | cancel(Date)
  | save_usual_days(Routine)
  | set_open_days(List<Weekday>)
  | add_holiday(Date)
  | remove_holiday(Date)
  | add_desk(Square, List<Equipment>)
  | move_desk(desk_id: Text, square: Square)
  | equip_desk(desk_id: Text, kinds: List<Equipment>)
  | remove_desk(desk_id: Text)
  | join_team(person_id: Text, team_id: Text)
  | leave_team(person_id: Text, team_id: Text)
  | set_disabled(person_id: Text, is_disabled: Bool)

pub table Answer | status: Int {
  accepted       | 200
  refused        | 400
  signed_out     | 401
  forbidden      | 403
  not_found      | 404
}

pub data PlainDesk { square: Square, kinds: List<Equipment> }
pub data PlainPerson { is_manager: Bool, team_id: Text?, is_disabled: Bool }

// Desks and people are by id, and choices are by day and person.
pub data PlainOffice {
  today: Date,
  desks: Map<Text, PlainDesk>,
  people: Map<Text, PlainPerson>,
  choices: Map<(Date, Text), Choice> = Map(),
  open_days: List<Weekday> = [1, 2, 3, 4, 5],
  holidays: Set<Date> = Set(),
  routines: Map<Text, Routine> = Map(),
  line: List<(Int, Text)> = [],  // Each usual weekday and its person, in the order they were added.
  marked_usual: Set<(Date, Text)> = Set(),
  tried: Set<(Date, Text)> = Set(),  // since that person last saved
  refused: Set<(Date, Text)> = Set(),
  canceled: Set<(Date, Text)> = Set(),
}

// The desk that the server gave each person on each day. The rules leave that open.
pub type Seats = Map<(Date, Text), Text>

// Changes nothing unless the request is accepted. The server also picks a new desk's id.
pub fn PlainOffice.answer(
  edit self,
  caller: Text,
  request: Request,
  seats: Seats,
  new_desk_id: Text,
) -> Answer {
  person = @people.get(caller) else never
  if person.is_disabled { return :signed_out }
  is_for_anyone = request is :book(_, _) | :change(_, _) | :cancel(_) | :save_usual_days(_)
  if not is_for_anyone and not person.is_manager { return :forbidden }
  if request is :set_disabled(id, _) and id == caller { return :forbidden }
  if request is :change(date, _) and date >= @today and not @choices.has((date, caller)) {
    return :not_found
  }

  if not @allows(caller, request, seats) { return :refused }
  var changed = copy self
  changed.apply(caller, request, new_desk_id)
  if not changed.booked_dates().all(date => date < @today or changed.has_room(date)) {
    return :refused
  }

  self = changed
  :accepted
}

// Every reason to refuse, apart from a lack of room.
fn PlainOffice.allows(self, caller: Text, request: Request, seats: Seats) -> Bool {
  match request {
    :book(date, choice) => date >= @today
      and @open_days.has(date.weekday())
      and not @holidays.has(date)
      and not @choices.has((date, caller))
      and not @unseats_today(caller, date, choice, seats)
    :change(date, choice) => date >= @today and not @unseats_today(caller, date, choice, seats)
    :cancel(date) => date >= @today or not @choices.has((date, caller))
    :add_holiday(date) => @today <= date <= (@today.plus_days(730) else never)
      and not @holidays.has(date)
      and not @booked_dates().has(date)
    :remove_holiday(date) => date >= @today or not @holidays.has(date)
    :add_desk(square, _) => @is_empty(square)
    :move_desk(id, square) =>
      @desks.get(id)?.square == square or (@is_empty(square) and not @is_pinned(id))
    :remove_desk(id) => not @is_pinned(id)
    else => true
  }
}

fn PlainOffice.apply(edit self, caller: Text, request: Request, new_desk_id: Text) {
  match request {
    :book(date, choice) | :change(date, choice) => {
      if @choices.get((date, caller)) != choice { _ = @marked_usual.swap_remove((date, caller)) }
      @choices[(date, caller)] = choice
    }
    :cancel(date) => if @choices.swap_remove((date, caller)) is not none {
      @canceled.add((date, caller))
    }
    :save_usual_days(routine) => @save_usual_days(caller, routine)
    :set_open_days(weekdays) => {
      @open_days = weekdays
      @book_usual_days()
    }
    :add_holiday(date) => @holidays.add(date)
    :remove_holiday(date) => if @holidays.swap_remove(date) {
      for id in @people.keys() {
        _ = (@tried.swap_remove((date, id)), @refused.swap_remove((date, id)))
      }

      @book_usual_days()
    }
    :add_desk(square, kinds) => @desks[new_desk_id] = PlainDesk { square, kinds }
    :move_desk(id, square) => if edit @desks.get(id) is some(desk) { desk.square = square }
    :equip_desk(id, kinds) => if edit @desks.get(id) is some(desk) { desk.kinds = kinds }
    :remove_desk(id) => _ = @desks.swap_remove(id)
    :join_team(id, team_id) => if edit @people.get(id) is some(person) { person.team_id = team_id }
    :leave_team(id, team_id) => if edit @people.get(id) is some(person) {
      if person.team_id == team_id { person.team_id = none }
    }
    :set_disabled(id, is_disabled) => {
      if edit @people.get(id) is some(person) { person.is_disabled = is_disabled }
      today = @today
      if is_disabled {
        @choices.retain(((date, owner), _) => owner != id or date < today)
        _ = @routines.swap_remove(id)
        @line.retain(((_, owner)) => owner != id)
      }
    }
  }
}

fn PlainOffice.save_usual_days(edit self, caller: Text, routine: Routine) {
  @routines[caller] = routine
  @line.retain(((weekday, owner)) => owner != caller or routine.weekdays.any(it => it == weekday))
  for weekday in routine.weekdays {
    if not @line.has((weekday, caller)) { @line.push((weekday, caller)) }
  }

  for date in @within_reach()[1..] {
    key = (date, caller)
    _ = @tried.swap_remove(key)
    if not @marked_usual.has(key) or not @choices.has(key) { continue }
    if routine.weekdays.has(date.weekday()) {
      _ = @try_to_give(key, routine.needs)
    } else {
      _ = @choices.swap_remove(key)
    }
  }

  @book_usual_days()
}

pub fn PlainOffice.book_usual_days(edit self) {
  for date in @within_reach()[1..] {
    if @holidays.has(date) { continue }
    for (weekday, person_id) in copy @line {
      key = (date, person_id)
      if weekday != date.weekday() or not @open_days.has(date.weekday()) { continue }
      if @choices.has(key) or @canceled.has(key) or @tried.has(key) { continue }
      @tried.add(key)
      if @try_to_give(key, copy @routines.get(person_id)?.needs else never) {
        @marked_usual.add(key)
        _ = @refused.swap_remove(key)
      } else {
        @refused.add(key)
      }
    }
  }
}

fn PlainOffice.try_to_give(edit self, key: (Date, Text), needs: List<Equipment>) -> Bool {
  var changed = copy self
  changed.choices[key] = Choice { needs }
  if not changed.has_room(key.0) { return false }
  self = changed
  true
}

// Gives each date, and whether they canceled it.
pub fn PlainOffice.missed_days(self, person_id: Text) -> List<(Date, Bool)> {
  dates = @within_reach().filter(date => {
    key = (date, person_id)
    @line.has((date.weekday(), person_id))
      and not @holidays.has(date)
      and not @choices.has(key)
      and (@refused.has(key) or @canceled.has(key))
  })

  dates.map(date => (date, @canceled.has((date, person_id))))
}

fn PlainOffice.within_reach(self) -> List<Date> { @today.through(@today.plus_days(56) else never) }

pub fn PlainOffice.booked_dates(self) -> Set<Date> { Set.of(@choices.keys().map(key => key.0)) }

fn PlainOffice.is_empty(self, square: Square) -> Bool {
  @desks.all((_, desk) => desk.square != square)
}

fn PlainOffice.is_pinned(self, desk_id: Str) -> Bool {
  @choices.any(((date, _), choice) => date >= @today and choice.pinned_desk_id == desk_id)
}

fn PlainOffice.unseats_today(self, caller: Str, date: Date, choice: Choice, seats: Seats) -> Bool {
  date == @today and seats.any(((day, sitter), desk_id) => {
    day == date and sitter != caller and choice.pinned_desk_id == desk_id
  })
}

pub fn PlainOffice.suits(self, desk_id: Str, choice: Choice) -> Bool {
  desk = @desks.get(desk_id) else return false
  choice.needs.all(kind => desk.kinds.has(kind))
    and (choice.pinned_desk_id is none or choice.pinned_desk_id == desk_id)
}

pub fn PlainOffice.has_room(self, date: Date) -> Bool {
  var waiting = List<Choice>()
  for (day, _), choice in @choices {
    if day == date { waiting.push(choice) }
  }

  @can_seat(waiting, taken: [])
}

// Tries every seating.
fn PlainOffice.can_seat(self, waiting: [Choice], taken: List<Text>) -> Bool {
  choice = waiting.first() else return true
  @desks.keys().any(id => {
    not taken.has(id) and @suits(id, choice) and @can_seat(waiting[1..], taken + [id])
  })
}
