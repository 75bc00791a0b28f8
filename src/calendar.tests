import ./helpers { date }

test "a period has its first day, but not its anniversary" {
  start = date("2024-03-10")
  expect not covers(start, 36, date("2024-03-09"))
  expect covers(start, 36, start)
  expect covers(start, 36, date("2027-03-09"))
  expect not covers(start, 36, date("2027-03-10"))
}

test "a period ends on the last day of a month that's too short" {
  expect period_end(date("2024-02-29"), 12) == date("2025-02-28")
  expect period_end(date("2023-08-31"), 6) == date("2024-02-29")
}

test "a period that outlasts the calendar never ends" {
  expect covers(date("9999-12-01"), 1, date("9999-12-31"))
  expect covers(date("2024-01-01"), Int.max_value(), date("9999-12-31"))
}

test "a shortened period ends that many days sooner, but never before its start" {
  start = date("2023-08-31")
  expect shortened_end(start, 6, 0) == date("2024-02-29")
  expect shortened_end(start, 6, 1) == date("2024-02-28")
  expect shortened_end(start, 6, 181) == date("2023-09-01")
  expect shortened_end(start, 6, each(182, 183, 9_000_000)) == start
}

test "days off can bring a period back within the calendar" {
  start = date("9999-08-31")
  expect shortened_end(start, 6, 59) is none  // The year 10000 has a leap day.
  expect shortened_end(start, 6, 60) == date("9999-12-31")
  expect shortened_end(start, 4806, 146_097 + 60) == date("9999-12-31")
  expect shortened_end(start, Int.max_value(), 9_000_000) is none
}

test "days off count back from the period's usual end" (start: Date, months: u16, days_off: u8) {
  length = Int(months) + 1
  end = period_end(start, length) else return
  expect shortened_end(start, length, days_off)
    == max(start, end.plus_days(-Int(days_off)) else start)
}
