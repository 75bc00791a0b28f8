// Searches the points that no ban has used for a count that reaches its limit.
part of bans

// Returns the count that calls for a further ban on `day`, if there is one.
pub fn due(rules: Policy, driver: Driver, bans: [Ban], day: Date) -> Count? {
  claim if result is some(count) {
    every entry in count.entries { is_available(rules, driver, bans, day, entry) }
  }

  claim if result is some(count) { are_covered(rules, driver, bans, day, count.entries) }
  claim if result is some(count) { is_founded(rules, driver, count) }
  claim (result is none) == is_settled(rules, driver, bans, day)
  claim (result is none)
    == is_clear(rules, driver.licensed, unused_entries(rules, driver, bans, day))
  claim if result is some(count) {
    is_breach(rules, driver.licensed, unused_entries(rules, driver, bans, day), count)
  }

  record = unused_entries(rules, driver, bans, day)
  breach = first_breach(rules, driver.licensed, record)
  proof if breach is some(count) { a_breach_is_founded(rules, driver, bans, day, record, count) }
  breach
}

// Returns the entries as they're known on `day`, without what `bans` have used up. An occasion
// has points again once a worse offense from it is convicted. A course keeps the rest of its
// credit, which may be keeping points off offenses that no ban counted.
pub fn unused_entries(rules: Policy, driver: Driver, bans: [Ban], day: Date) -> List<Entry> {
  claim is_record(rules, driver, bans, day, result)
  claim are_covered(rules, driver, bans, day, result) by {
    a_record_is_covered(rules, driver, bans, day, result)
  }

  claim is_clear(rules, driver.licensed, result) == is_settled(rules, driver, bans, day) by {
    one_record_settles_it(rules, driver, bans, day, result)
  }

  used = used_by_source(bans)
  known = counting.entries(rules, driver, day)
  reduced = known.map(entry => {
    left = entry.points - used.of(entry.source)
    Entry { ..entry, points: Points(max(left, 0)) }  // A caller's bans may be from another policy.
  })

  prove reduced.strictly_sorted(counting.comes_before)
  prove every entry: Entry {
    if is_left(rules, driver, bans, day, entry) { reduced.has(entry) }
  }

  reduced.filter(entry => entry.points > 0)
}

// Returns the count at the earliest offense that reached a limit. If it reached the limits of
// several windows, the longest is chosen, so that all the points behind the ban are used up.
fn first_breach(rules: Policy, licensed: Date, record: [Entry]) -> Count? {
  claim (result is none) == is_clear(rules, licensed, record)
  claim if result is some(count) { is_breach(rules, licensed, record, count) }
  claim if result is some(count) and record.strictly_sorted(counting.comes_before) {
    count.entries.strictly_sorted(counting.comes_before)
  }

  for entry in record {
    if entry.source is :course(_) { continue }
    counts = rules.windows.map(window => counting.count(rules, licensed, record, window, entry.day))
    breaches = counts.filter(count => count.reaches_limit())
    if breaches.max_by(count => count.window.months) is some(longest) { return longest }
  }

  none
}
