// What the server saves. Rows are held in memory, and each change is synced to a log on disk before
// the reply is sent.
part access        // who may see what
part follow_ups    // how a seating is improved later
part ledger        // how bookings are written
part open_dates    // which dates can be booked
part rules         // what every change has to keep true
part terms         // what the claims are written in
part usual_ledger  // how usual days become bookings

import time { Date }
import unicode
import server/backend { Staff, User }
import server/members
import server/saved_state { Tx }
import server/store
import ../share/equipment { Equipment }
import ../share/grid { Square }
import ./calendar { Calendar, DayStatus, Weekday }
import ./key_order
import ./planner/no_room { NoRoom }
import ./roles { Role }

// A form shows the message that follows each `where`.
pub type UserName = Text
  where not it.is_blank() and it.char_count() <= 100, "Enter a name of up to 100 characters."

pub type TeamName = Text
  where not it.is_blank() and it.char_count() <= 40, "Enter a name of up to 40 characters."

// `color` is a position in the page's list of team colors.
pub data Team { name: TeamName, color: Int }

// `has_left` is true while their account is disabled.
pub data Employee { name: UserName, team_id: Text? = none, has_left: Bool = false }

pub type DeskName = Text
  where not it.is_blank() and it.char_count() <= 8, "Enter a name of up to 8 characters."

pub data Desk { name: DeskName, square: Square, equipment: List<Equipment> }

pub data DeskIndexes { square: store.Index<(Int, Int)>, name: store.Index<Text> }

pub DeskIndexes is store.Indexes<Text, Desk> {
  fn add_keys(edit self, _id: Text, desk: Desk) {
    @square.add_unique((desk.square.row, desk.square.column))
    @name.add_unique(unicode.name_key(desk.name))
  }
}

// One person's day. Unless it's pinned, its desk may change whenever the day is rearranged.
// `is_usual` is true if their usual days made it, and they haven't changed it by hand since.
pub data Booking { desk_id: Text, needs: List<Equipment>, is_pinned: Bool, is_usual: Bool = false }

// A new booking has this for its desk until its day is rearranged, which is before it's saved.
pub const no_desk_yet = ""

pub fn Booking.has_no_desk_yet(self) -> Bool { @desk_id == no_desk_yet }

pub data BookingIndexes { desk: store.Index<(Text, Date)>, person: store.Index<Text> }

pub BookingIndexes is store.Indexes<(Date, Text), Booking> {
  fn add_keys(edit self, key: (Date, Text), booking: Booking) {
    (date, person_id) = key
    @desk.add_unique((booking.desk_id, date))
    @person.add(person_id)
  }
}

// The office numbers each save of anyone's usual days, since a clock can tie or go back.
pub data UsualDays {
  since: Map<Weekday, Int>,  // Each usual weekday, with the number of the save that added it.
  needs: List<Equipment>,
  save_number: Int,
}

pub fn UsualDays.includes(self, date: Date) -> Bool { @since.has(date.weekday()) }

// Why usual days couldn't book a date, or give it new needs. Only a later save tries again.
pub data Refusal { reason: NoRoom, save_number: Int }

pub type HolidayName = Text
  where not it.is_blank() and it.char_count() <= 40, "Enter a name of up to 40 characters."

pub type State {
  pub calendar: Calendar = Calendar {},
  pub holidays: store.Table<Date, HolidayName> = store.Table(),
  pub employees: store.Table<Text, Employee> = store.Table(),                       // by user id
  pub teams: store.Table<Text, Team> = store.Table(),                               // by id
  pub desks: store.Table<Text, Desk, store.InMemory, DeskIndexes> = store.Table(),  // by id

  // By day and user id. What someone needs can say something about their health, so this table is
  // private, and other modules can only read it through access.stet.
  bookings: store.Table<(Date, Text), Booking, store.InMemory, BookingIndexes> = store.Table(),

  // What each person last ticked, by user id, to start their next booking from. It's private too.
  last_needs: store.Table<Text, List<Equipment>> = store.Table(),

  // Only its owner may see any of these rows.
  usual_days: store.Table<Text, UsualDays> = store.Table(),      // by user id
  refusals: store.Table<(Date, Text), Refusal> = store.Table(),  // by day and user id
  cancellations: store.Table<(Date, Text), ()> = store.Table(),  // the same

  usual_saves: Int = 0,

  // Only follow_ups.stet reads or writes these.
  follow_ups: store.Table<Date, FollowUp, store.InMemory, FollowUpIndexes> = store.Table(),
}

pub State is store.Tables

pub const database = saved_state.Database<State>.new()

// Users sign in with an email address that they've shown is theirs. Their session is in a cookie.
pub const store_options: saved_state.Options = saved_state.Options {
  members: members.Options {
    token_transport: :cookie,
    names: :confirmed_emails,
    // Any admin can demote or disable the rest, so that one who leaves can be removed.
    top_role: Role.admin.rank(),
  },
}
