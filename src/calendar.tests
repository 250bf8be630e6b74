import ./helpers/dates { monday, tuesday, wednesday }

test "the day turns over at the office's midnight" {
  now = tuesday.start_of_day()
  expect Calendar { time_zone: "America/New_York" }.today(now + 4h) == monday
  expect Calendar { time_zone: "America/New_York" }.today(now + 5h) == tuesday
  expect Calendar { time_zone: "Pacific/Auckland" }.today(now + 11h) == wednesday
}
