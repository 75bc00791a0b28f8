import ./helpers { date }

test "a period has its first day, but not its anniversary" {
  start = date("2024-03-10")
  expect not covers(start, 36, date("2024-03-09"))
  expect covers(start, 36, start)
  expect covers(start, 36, date("2027-03-09"))
  expect not covers(start, 36, date("2027-03-10"))
}

test "a period ends on the last day of a month that's too short" {
  expect period_end(date("2024-02-29"), 12) == date("2025-02-28")
  expect period_end(date("2023-08-31"), 6) == date("2024-02-29")
}

test "a period that outlasts the calendar never ends" {
  expect covers(date("9999-12-01"), 1, date("9999-12-31"))
  expect covers(date("2024-01-01"), Int.max_value(), date("9999-12-31"))
}
