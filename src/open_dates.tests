import ./helpers/dates { day, monday, saturday, tuesday }

test "open days can be booked from today to eight weeks ahead" {
  office = State {}
  expect office.status(monday, tuesday) is :past
  expect office.status(tuesday, tuesday) is :open
  expect office.status(saturday, tuesday) is :closed
  expect office.status(day("2027-04-27"), tuesday) is :open
  expect office.status(day("2027-04-28"), tuesday) is :too_early
  expect office.status(day("9999-12-31"), tuesday) is :too_early
}
