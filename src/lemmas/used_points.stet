// The bans never use more of an occasion or a course than it's worth.
part of bans

proof fn a_record_is_covered(
  rules: Policy,
  driver: Driver,
  bans: [Ban],
  day: Date,
  record: [Entry],
) {
  require is_record(rules, driver, bans, day, record)

  claim every source: Source {
    counting.points_from(record, source)
      <= max(worth(rules, driver, day, source) - used_points(bans, source), 0)
  } by {
    prove every entry in record { is_left(rules, driver, bans, day, entry) }
  }
}

proof fn a_ban_overdraws_nothing(
  rules: Policy,
  driver: Driver,
  bans: [Ban],
  ban: Ban,
  today: Date,
) {
  require ban.starts <= today, are_covered(rules, driver, bans, ban.starts, ban.count.entries)
  require every source: Source {
    used_points(bans, source) <= worth(rules, driver, today, source)
  }

  claim every source: Source {
    used_points(bans + [ban], source) <= worth(rules, driver, today, source)
  }
}
