// The rules on what an occasion or a course is worth, and how much of it the bans leave.
part of bans

// An occasion's most serious conviction that stands on `day`, or all of a course's credit.
pub spec fn worth(rules: Policy, driver: Driver, day: Date, source: Source) -> Int {
  :occasion(at) = source else return rules.course_points
  worst_conviction(driver, day, at)
}

pub spec fn worst_conviction(driver: Driver, day: Date, at: Int) -> Int {
  if 0 <= at < driver.occasions.size { driver.occasions[at].points_on(day) } else { 0 }
}

// What the bans have used of an occasion's points, or of a course's credit.
pub spec fn used_points(bans: [Ban], source: Source) -> Int {
  opaque

  claim result >= 0

  bans.sum(ban => counting.points_from(ban.count.entries, source))
}

pub spec fn is_tally(used: Tally, bans: [Ban]) -> Bool {
  every source: Source { used.of(source) == used_points(bans, source) }
}

// The entry is an occasion's most serious conviction that stands on `day`, or a course's credit,
// less all that the bans have used of it.
pub spec fn is_left(rules: Policy, driver: Driver, bans: [Ban], day: Date, entry: Entry) -> Bool {
  whole = entry.points + used_points(bans, entry.source)
  entry.points > 0 and match entry.source {
    :occasion(at) => 0 <= at < driver.occasions.size
      and entry.day == driver.occasions[at].day
      and whole == driver.occasions[at].points_on(day)
    :course(at) => driver.courses.get(at) == entry.day and whole == rules.course_points
  }
}

// The entry has no points that the bans have used. An occasion's has all the rest.
pub spec fn is_available(
  rules: Policy,
  driver: Driver,
  bans: [Ban],
  day: Date,
  entry: Entry,
) -> Bool {
  match entry.source {
    :occasion(_) => is_left(rules, driver, bans, day, entry)
    :course(_) => entry.points + used_points(bans, entry.source) <= rules.course_points
  }
}

// The record has, in order, just the entries that are left on `day`.
pub spec fn is_record(
  rules: Policy,
  driver: Driver,
  bans: [Ban],
  day: Date,
  record: [Entry],
) -> Bool {
  record.strictly_sorted(counting.comes_before) and every entry: Entry {
    record.has(entry) == is_left(rules, driver, bans, day, entry)
  }
}
