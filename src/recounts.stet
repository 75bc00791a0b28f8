// What a reversal does to the bans that have already started.
part of bans

// Recounts each ban, oldest first, on the convictions that stand at the end of `day`. Returns
// those that stand, and those that are set aside.
fn recounted(
  rules: Policy,
  driver: Driver,
  before: [Ban],
  day: Date,
) -> (List<Ban>, List<SetAside>) {
  claim is_recount(rules, driver, before, result.0, result.1, day)

  var bans = List<Ban>(), set_aside = List<SetAside>(), used = Map<Source, Int>()
  for at, ban in before {
    invariant is_recount(rules, driver, before[..at], bans, set_aside, day)

    count = recount(driver, ban.count, used, day, proof_only(bans))
    if count.reaches_limit() {
      months = capped(rules.ban_length(recent_ban_days(rules, bans, ban.starts)), ban.ceiling)
      use_up(edit used, count.entries)
      bans.push(Ban {
        starts: ban.starts,
        months,
        count,
        already_served: ban.already_served,
        ceiling: ban.ceiling,
      })
    } else {
      set_aside.push(ban.set_aside_on(day))
    }
  }

  (bans, set_aside)
}

// Cuts a ban's lines. `used` is what the `earlier` bans that stand have used.
fn recount(
  driver: Driver,
  count: Count,
  used: Map<Source, Int>,
  day: Date,
  earlier: ProofOnly<[Ban]>,
) -> Count {
  proved require every source: Source { (used.get(source) else 0) == used_points(earlier, source) }

  claim is_same_window(result, count) and result.points == counting.net(result.entries)
  claim result.entries == cut_lines(driver, earlier, count.entries, day)

  var total = 0, lines = List<Entry>()
  for line in count.entries {
    most = match line.source {
      :occasion(at) => driver.occasions[at].points_on(day) - (used.get(line.source) else 0)
      :course(_) => total
    }

    points = min(most, line.points)
    if points > 0 {
      total += if line.source is :course(_) { -points } else { points }
      lines.push(Entry { ..line, points: Points(points) })
    }
  }

  Count { ..count, points: total, entries: lines }
}

pub spec fn is_same_window(a: Count, b: Count) -> Bool {
  a.window == b.window and a.last_day == b.last_day and a.limit == b.limit
}

pub spec fn is_same_ban(a: Ban, b: Ban) -> Bool {
  a.starts == b.starts
    and a.already_served == b.already_served
    and a.ceiling == b.ceiling
    and is_same_window(a.count, b.count)
}

// An occasion's line is cut to what its worst standing conviction leaves after the earlier bans,
// and a course's to the total before it. No line grows, and one with nothing left goes.
pub spec fn cut_lines(driver: Driver, earlier: [Ban], lines: [Entry], day: Date) -> [Entry] {
  last = lines.last() else return []
  before = cut_lines(driver, earlier, lines[..lines.size - 1], day)
  most = match last.source {
    :occasion(at) => worst_conviction(driver, day, at) - used_points(earlier, last.source)
    :course(_) => counting.net(before)
  }

  points = min(most, last.points)
  if points > 0 { before + [Entry { ..last, points: Points(points) }] } else { before }
}

// Each of `before` in turn is `kept` if its cut lines still reach its limit, and otherwise `lost`.
pub spec fn is_recount(
  rules: Policy,
  driver: Driver,
  before: [Ban],
  kept: [Ban],
  lost: [SetAside],
  day: Date,
) -> Bool {
  ban = before.last() else return kept.is_empty() and lost.is_empty()
  older = before[..before.size - 1]
  is_kept = kept.last() is some(after)
    and stands_as(rules, driver, kept[..kept.size - 1], ban, after, day)
    and is_recount(rules, driver, older, kept[..kept.size - 1], lost, day)
  is_lost = lost.last() is some(former)
    and is_set_aside_as(ban, former, day)
    and counting.net(cut_lines(driver, kept, ban.count.entries, day)) < ban.count.limit
    and is_recount(rules, driver, older, kept, lost[..lost.size - 1], day)
  is_kept or is_lost
}

// The ban keeps its start, its limit, its time off and its ceiling, and takes its months from the
// earlier bans that stand.
pub spec fn stands_as(
  rules: Policy,
  driver: Driver,
  earlier: [Ban],
  ban: Ban,
  after: Ban,
  day: Date,
) -> Bool {
  after.starts == ban.starts
    and after.already_served == ban.already_served
    and after.ceiling == ban.ceiling
    and after.months == length_after(rules, earlier, ban.starts, ban.ceiling)
    and is_same_window(after.count, ban.count)
    and after.count.entries == cut_lines(driver, earlier, ban.count.entries, day)
    and after.count.points == counting.net(after.count.entries)
    and after.count.points >= ban.count.limit
}
