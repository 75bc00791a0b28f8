// Periods of calendar months, which measure counting windows, bans and the time as a new driver.
part lemmas/calendar

import time { Date }

pub type Months = Int where it >= 1

// The calendar repeats every 400 years.
const cycle_years = 400
const cycle_days = 146_097

// Returns the first day after a period, or none if it outlasts the year 9999.
pub fn period_end(start: Date, months: Months) -> Date? {
  // The period is over from that day on, and on no day before it.
  claim every day: Date {
    (result is some(end) and end <= day) == (whole_months(start, day) >= months)
  }

  start.plus_months(months)
}

// Returns the first day after a period that ends `days_off` sooner, but never before its start.
// Returns none if it still outlasts the year 9999.
pub fn shortened_end(start: Date, months: Months, days_off: Size) -> Date? {
  claim every day: Date {
    (result is some(end) and end <= day) == is_over(start, months, days_off, day)
  }

  left = try Int.of(max(length_in_days(start, months) - days_off, 0))
  start.plus_days(left)
}

// A period that outlasts the year 9999 may not once it's shortened. It has no last Date, so this
// measures a like one from the calendar's first cycle.
fn length_in_days(start: Date, months: Months) -> i128 {
  claim result == period_days(start, months)

  cycle_months = cycle_years * 12
  like_start = Date { ..start, year: start.year % cycle_years }
  like_end = like_start.plus_months(months % cycle_months) else panic("it's within two cycles")
  proof whole_cycles_are_alike(start, like_start, like_end, months)
  i128(months / cycle_months) * cycle_days + time.days_between(like_start, like_end)
}

// Returns whether a period is over on `day`. It's over on its anniversary, or on the last day of a
// month that's too short to have one.
pub fn has_ended(start: Date, months: Months, day: Date) -> Bool {
  claim result == (whole_months(start, day) >= months)

  period_end(start, months) is some(end) and end <= day
}

// Returns whether `day` falls within a period.
pub fn covers(start: Date, months: Months, day: Date) -> Bool {
  start <= day and not has_ended(start, months, day)
}

// How many whole months have gone by from `start` to `day`.
pub spec fn whole_months(start: Date, day: Date) -> Int {
  apart = (day.year - start.year) * 12 + day.month - start.month
  if day.day >= min(start.day, time.days_in_month(day.year, day.month)) { apart } else { apart - 1 }
}

// The period has begun, and the days since then and the days off make up the whole of it.
pub spec fn is_over(start: Date, months: Int, days_off: Int, day: Date) -> Bool {
  start <= day and time.days_between(start, day) + days_off >= period_days(start, months)
}

// How many days a period has, whatever year it ends in.
pub spec fn period_days(start: Date, months: Int) -> Int {
  last = start.year * 12 + start.month - 1 + months
  year = last.floor_div(12)
  month = last.floor_mod(12) + 1
  time.day_number(year, month, min(start.day, time.month_length(year, month)))
    - time.day_number(start.year, start.month, start.day)
}
