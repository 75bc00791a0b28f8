// `imposed` only looks at the days of convictions and reversals. These lemmas show that it misses
// no ban on any other day.
part of bans

// A driver has just one record on a day, so that's the only one that has to be clear.
proof fn one_record_settles_it(
  rules: Policy,
  driver: Driver,
  bans: [Ban],
  day: Date,
  record: List<Entry>,
) {
  require is_record(rules, driver, bans, day, record)

  claim is_settled(rules, driver, bans, day) == is_clear(rules, driver.licensed, record)

  prove every other: List<Entry> {
    if is_record(rules, driver, bans, day, other) { identical(other, record) }
  } by {
    same_members_sorted(other, record, counting.comes_before)
  }
}

proof fn nothing_is_due_before_a_conviction(
  rules: Policy,
  driver: Driver,
  bans: [Ban],
  today: Date,
) {
  require every day: Date {
    if day <= today { not was_convicted_on(driver, day) }
  }

  claim is_settled(rules, driver, bans, today)

  prove every occasion in driver.occasions { occasion.points_on(today) == 0 }
}

proof fn nothing_falls_due_between_decisions(
  rules: Policy,
  driver: Driver,
  bans: [Ban],
  from: Date,
  to: Date,
) {
  require from <= to
  require every day: Date {
    if from < day <= to { not is_decision_day(driver, day) }
  }

  claim is_settled(rules, driver, bans, to) == is_settled(rules, driver, bans, from)

  prove every occasion in driver.occasions { occasion.points_on(to) == occasion.points_on(from) }
}

proof fn no_day_is_missed(rules: Policy, driver: Driver, bans: [Ban], days: [Date], today: Date) {
  require every day: Date {
    days.has(day) == (day <= today and is_decision_day(driver, day))
  }

  require every ban in bans { days.has(ban.starts) }
  require every day in days {
    if history.no_reversal_between(driver, day, today) {
      is_settled(rules, driver, started_by(bans, day), day)
    }
  }

  claim every day: Date {
    if day <= today and history.no_reversal_between(driver, day, today) {
      is_settled(rules, driver, started_by(bans, day), day)
    }
  } by {
    if latest_by(days, day) is some(last) {
      prove history.no_reversal_between(driver, last, today)
      filter_same(bans, ban => ban.starts <= last, ban => ban.starts <= day)
      nothing_falls_due_between_decisions(rules, driver, started_by(bans, day), last, day)
    } else {
      nothing_is_due_before_a_conviction(rules, driver, started_by(bans, day), day)
    }
  }
}

// Returns the latest of `days` that isn't after `day`.
spec fn latest_by(days: [Date], day: Date) -> Date? {
  claim if result is some(last) { days.has(last) and last <= day }
  claim every past in days { day < past or (result is some(last) and past <= last) }

  final = days.last() else return none
  before = latest_by(days[..days.size - 1], day)
  if day < final or (before is some(other) and final <= other) { before } else { final }
}
