// The bans never use more of an occasion or a course than it's worth.
part of bans

proof fn a_record_is_covered(
  rules: Policy,
  driver: Driver,
  bans: [Ban],
  day: Date,
  record: [Entry],
) {
  require is_record(rules, driver, bans, day, record)

  claim every source: Source {
    counting.points_from(record, source)
      <= max(worth(rules, driver, day, source) - used_points(bans, source), 0)
  } by {
    prove every entry in record { is_left(rules, driver, bans, day, entry) }
    a_source_is_listed_once(rules, driver, bans, day, record, source)
  }
}

proof fn a_source_is_listed_once(
  rules: Policy,
  driver: Driver,
  bans: [Ban],
  day: Date,
  record: [Entry],
  source: Source,
) {
  require record.strictly_sorted(counting.comes_before)
  require every entry in record { is_left(rules, driver, bans, day, entry) }

  claim counting.points_from(record, source)
    == if record.any(entry => entry.source == source) {
      worth(rules, driver, day, source) - used_points(bans, source)
    } else {
      0
    }

  if record.last() is some(last) {
    rest = record[..record.size - 1]
    a_source_is_listed_once(rules, driver, bans, day, rest, source)
    prove every entry in rest { entry.source != last.source }
  }
}

proof fn a_ban_overdraws_nothing(
  rules: Policy,
  driver: Driver,
  bans: [Ban],
  ban: Ban,
  today: Date,
) {
  require ban.starts <= today, are_covered(rules, driver, bans, ban.starts, ban.count.entries)
  require every source: Source {
    used_points(bans, source) <= worth(rules, driver, today, source)
  }

  claim every source: Source {
    used_points(bans + [ban], source) <= worth(rules, driver, today, source)
  } by {
    prove worth(rules, driver, ban.starts, source) <= worth(rules, driver, today, source)
    prove used_points(bans + [ban], source)
      == used_points(bans, source) + counting.points_from(ban.count.entries, source)
  }
}
