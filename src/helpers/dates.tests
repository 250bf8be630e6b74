// The dates that tests use, and a scene's clock.
import time { Date }
import server/scenarios { move_clock }

pub fn day(text: Str) -> Date { Date.parse(text) else panic("that isn't a date") }
pub fn march(number: Int) -> Date { day("2027-03-{number.zero_pad(2)}") }

// A scene starts on this Monday, just after 09:00 in UTC.
pub const monday = march(1)
pub const tuesday = march(2)
pub const wednesday = march(3)
pub const thursday = march(4)
pub const saturday = march(6)

// This comes within reach at the scene's first midnight.
pub const april_27 = day("2027-04-27")

// Sets the clock to that long after the date's midnight in UTC.
pub fn set_clock(date: Date, time_of_day: Duration) {
  move_clock(Duration.from_ms((date.start_of_day() + time_of_day).ms() - scenarios.checkpoint().at))
}
