// The rules on which bans a reversal sets aside, and what it leaves of the others.
part of bans

// Each of `before` in turn is `set_aside` if it falls short, and otherwise `kept`. The `later` bans
// are yet to be recounted.
pub spec fn is_recount(
  rules: Policy,
  driver: Driver,
  before: [Ban],
  later: [Ban],
  kept: [Ban],
  set_aside: [SetAside],
  day: Date,
) -> Bool {
  ban = before.last() else return kept.is_empty() and set_aside.is_empty()
  older = before[..before.size - 1]
  is_kept = kept.last() is some(after)
    and stands_as(rules, driver, kept[..kept.size - 1], later, ban, after, day)
    and is_recount(rules, driver, older, [ban] + later, kept[..kept.size - 1], set_aside, day)
  is_set_aside = set_aside.last() is some(aside)
    and is_set_aside_as(ban, aside, day)
    and falls_short(rules, driver, kept, later, ban, day)
    and is_recount(rules, driver, older, [ban] + later, kept, set_aside[..set_aside.size - 1], day)
  is_kept or is_set_aside
}

// The ban keeps its start, its limit, its time off and its ceiling, and takes its months from the
// earlier bans that stand.
pub spec fn stands_as(
  rules: Policy,
  driver: Driver,
  earlier: [Ban],
  later: [Ban],
  ban: Ban,
  after: Ban,
  day: Date,
) -> Bool {
  after.starts == ban.starts
    and after.already_served == ban.already_served
    and after.ceiling == ban.ceiling
    and after.months == length_after(rules, earlier, ban.starts, ban.ceiling)
    and is_same_window(after.count, ban.count)
    and after.count.entries == cut_lines(driver, earlier, ban.count.entries, day)
    and after.count.points == counting.net(after.count.entries)
    and not falls_short(rules, driver, earlier, later, ban, day)
}

// The ban's cut lines are below its limit, as they are or with the credit that's free at its turn.
pub spec fn falls_short(
  rules: Policy,
  driver: Driver,
  earlier: [Ban],
  later: [Ban],
  ban: Ban,
  day: Date,
) -> Bool {
  lines = cut_lines(driver, earlier, ban.count.entries, day)
  credit = free_credit(rules, driver.courses, earlier + later)
  counting.net(lines) < ban.count.limit or not is_beyond_credit(credit, lines, ban.count)
}

// An occasion's line is cut to what its worst standing conviction leaves after the earlier bans,
// and a course's to the total before it. No line grows, and one with nothing left goes.
pub spec fn cut_lines(driver: Driver, earlier: [Ban], lines: [Entry], day: Date) -> [Entry] {
  last = lines.last() else return []
  before = cut_lines(driver, earlier, lines[..lines.size - 1], day)
  most = match last.source {
    :occasion(at) => worst_conviction(driver, day, at) - used_points(earlier, last.source)
    :course(_) => counting.net(before)
  }

  points = min(most, last.points)
  if points > 0 { before + [Entry { ..last, points: Points(points) }] } else { before }
}

// Each course, with the credit that none of the bans uses.
pub spec fn free_credit(rules: Policy, courses: [Date], bans: [Ban]) -> [Entry] {
  range_list(0, courses.size).map(at => Entry {
    day: courses[at],
    source: :course(at),
    points: Points(max(rules.course_points - used_points(bans, :course(at)), 0)),
  })
}

// From some day in the count's window on, the occasions among `lines` reach its limit, even less
// all the credit of the courses after that day.
pub spec fn is_beyond_credit(credit: [Entry], lines: [Entry], count: Count) -> Bool {
  offenses = lines.filter(line => line.source is :occasion(_))
  any from: Date {
    counting.run(credit + offenses, count.window.months, from, count.last_day) >= count.limit
  }
}

pub spec fn is_same_ban(a: Ban, b: Ban) -> Bool {
  a.starts == b.starts
    and a.already_served == b.already_served
    and a.ceiling == b.ceiling
    and is_same_window(a.count, b.count)
}

pub spec fn is_same_window(a: Count, b: Count) -> Bool {
  a.window == b.window and a.last_day == b.last_day and a.limit == b.limit
}
