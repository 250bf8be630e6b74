pub fn day(text: Str) -> Date { Date.parse(text) else panic("that isn't a date") }

// A scene starts on this Monday.
pub const monday = day("2027-03-01")
pub const tuesday = day("2027-03-02")
pub const wednesday = day("2027-03-03")
pub const thursday = day("2027-03-04")
pub const saturday = day("2027-03-06")

test "the day turns over at the office's midnight" {
  now = tuesday.start_of_day()
  expect Calendar { time_zone: "America/New_York" }.today(now + 4h) == monday
  expect Calendar { time_zone: "America/New_York" }.today(now + 5h) == tuesday
  expect Calendar { time_zone: "Pacific/Auckland" }.today(now + 11h) == wednesday
}
