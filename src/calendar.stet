// Periods of calendar months, which measure counting windows, bans and the time as a new driver.
import time { Date }

pub type Months = Int where it >= 1

// Returns the first day after a period, or none if it outlasts the year 9999.
pub fn period_end(start: Date, months: Months) -> Date? {
  // The period is over from that day on, and on no day before it.
  claim every day: Date {
    (result is some(end) and end <= day) == (whole_months(start, day) >= months)
  }

  start.plus_months(months)
}

// Returns whether a period is over on `day`. It's over on its anniversary, or on the last day of a
// month that's too short to have one.
pub fn has_ended(start: Date, months: Months, day: Date) -> Bool {
  claim result == (whole_months(start, day) >= months)

  period_end(start, months) is some(end) and end <= day
}

// Returns whether `day` falls within a period.
pub fn covers(start: Date, months: Months, day: Date) -> Bool {
  start <= day and not has_ended(start, months, day)
}

// How many whole months have gone by from `start` to `day`.
pub spec fn whole_months(start: Date, day: Date) -> Int {
  apart = (day.year - start.year) * 12 + day.month - start.month
  if day.day >= min(start.day, time.days_in_month(day.year, day.month)) { apart } else { apart - 1 }
}
