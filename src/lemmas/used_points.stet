// The bans never use more of an occasion or a course than it's worth.
part of bans

// Between them, the entries have no more of an occasion or a course than the bans have left of it.
pub spec fn are_covered(
  rules: Policy,
  driver: Driver,
  bans: [Ban],
  day: Date,
  entries: [Entry],
) -> Bool {
  every source: Source {
    counting.points_from(entries, source)
      <= max(worth(rules, driver, day, source) - used_points(bans, source), 0)
  }
}

proof fn a_record_is_covered(
  rules: Policy,
  driver: Driver,
  bans: [Ban],
  day: Date,
  record: [Entry],
) {
  require is_record(rules, driver, bans, day, record)

  claim every source: Source {
    counting.points_from(record, source)
      <= max(worth(rules, driver, day, source) - used_points(bans, source), 0)
  }
}

proof fn a_breach_is_founded(
  rules: Policy,
  driver: Driver,
  bans: [Ban],
  day: Date,
  record: [Entry],
  count: Count,
) {
  require is_record(rules, driver, bans, day, record),
    is_breach(rules, driver.licensed, record, count)
  require count.entries.strictly_sorted(counting.comes_before)

  claim is_founded(rules, driver, count)

  prove every entry in record { is_left(rules, driver, bans, day, entry) }
  prove every line in count.entries { day_of(driver, line.source) == line.day }
}

spec fn overdraw_nothing(rules: Policy, driver: Driver, bans: [Ban], day: Date) -> Bool {
  every source: Source {
    used_points(bans, source) <= worth(rules, driver, day, source)
  }
}

proof fn new_bans_overdraw_nothing(
  rules: Policy,
  driver: Driver,
  bans: [Ban],
  from: Int,
  to: Int,
  day: Date,
) {
  require are_due_from(rules, driver, bans, from, day), from <= to <= bans.size
  require overdraw_nothing(rules, driver, bans[..from], day)

  claim overdraw_nothing(rules, driver, bans[..to], day)

  decreases to

  if from < to {
    new_bans_overdraw_nothing(rules, driver, bans, from, to - 1, day)
  }
}

proof fn only_a_reversal_lowers_worth(rules: Policy, driver: Driver, from: Date, to: Date) {
  require from <= to, history.no_reversal_between(driver, from, to)

  claim every source: Source {
    worth(rules, driver, from, source) <= worth(rules, driver, to, source)
  }
}
