// How many days a period has, even one that outlasts the year 9999.
part of calendar

proof fn whole_cycles_are_alike(start: Date, like_start: Date, like_end: Date, months: Months) {
  require like_start == Date { ..start, year: start.year % 400 }
  require like_start.plus_months(months % 4800) == like_end

  claim period_days(start, months)
    == months / 4800 * 146_097 + time.days_between(like_start, like_end)

  cycles = start.year / 400 + months / 4800
  the_calendar_repeats(like_start, start.year / 400)
  the_calendar_repeats(like_end, cycles)
}

proof fn the_calendar_repeats(day: Date, cycles: Int) {
  require cycles >= 0

  spec year = day.year + 400 * cycles
  claim time.month_length(year, day.month) == time.month_length(day.year, day.month)
  claim time.day_number(year, day.month, day.day)
    == time.day_number(day.year, day.month, day.day) + 146_097 * cycles
}

pub proof fn more_months_are_no_fewer_days(start: Date, fewer: Int, more: Int) {
  require 0 <= fewer <= more

  claim period_days(start, fewer) <= period_days(start, more)

  decreases more - fewer

  if fewer < more { more_months_are_no_fewer_days(start, fewer, more - 1) }
}
