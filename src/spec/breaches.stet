// The rules on when a ban is due, and on the points that it has to rest on.
part of bans

// At each offense, every window is below the limit that applied on that day.
pub spec fn is_clear(rules: Policy, licensed: Date, record: [Entry]) -> Bool {
  every entry in record {
    every window in rules.windows {
      if entry.source is :occasion(_) {
        counting.total(record, window.months, entry.day) < rules.limit(window, licensed, entry.day)
      }
    }
  }
}

// No further ban is due on `day`.
pub spec fn is_settled(rules: Policy, driver: Driver, bans: [Ban], day: Date) -> Bool {
  opaque

  every record: List<Entry> {
    if is_record(rules, driver, bans, day, record) { is_clear(rules, driver.licensed, record) }
  }
}

// The count ends at an offense, reaches the limit that applied on that day, and has all of the
// occasions in its window. Its entries add up to its points.
pub spec fn is_breach(rules: Policy, licensed: Date, record: [Entry], count: Count) -> Bool {
  rules.windows.has(count.window)
    and record.any(entry => entry.source is :occasion(_) and entry.day == count.last_day)
    and count.limit == rules.limit(count.window, licensed, count.last_day)
    and count.points == counting.total(record, count.window.months, count.last_day)
    and count.points >= count.limit
    and count.points == counting.net(count.entries)
    and counting.is_part_of(count.entries, record)
    and count.entries.all(
      entry => counting.is_drawn_from(record, entry)
        and counting.is_within(entry.day, count.window.months, count.last_day)
    )
    and every entry in record {
      if entry.source is :occasion(_)
          and entry.points > 0
          and counting.is_within(entry.day, count.window.months, count.last_day) {
        count.entries.has(entry)
      }
    }
}

// The count's lines reach the limit that applied on its last day. Each is for a different one of
// the driver's occasions or courses, which happened within its window.
pub spec fn is_founded(rules: Policy, driver: Driver, count: Count) -> Bool {
  opaque

  rules.windows.has(count.window)
    and count.limit == rules.limit(count.window, driver.licensed, count.last_day)
    and count.points == counting.net(count.entries)
    and count.points >= count.limit
    and has_distinct_sources(count.entries)
    and every line in count.entries {
      day_of(driver, line.source) == line.day
        and counting.is_within(line.day, count.window.months, count.last_day)
    }
}

pub spec fn has_distinct_sources(lines: [Entry]) -> Bool {
  every j in 0..lines.size {
    every i in 0..j { lines[i].source != lines[j].source }
  }
}

pub spec fn day_of(driver: Driver, source: Source) -> Date? {
  match source {
    :occasion(at) => driver.occasions.get(at)?.day
    :course(at) => driver.courses.get(at)
  }
}
