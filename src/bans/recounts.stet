// What a reversal does to the bans that have already started.
part of bans

// Recounts each ban, oldest first, on the convictions that stand at the end of `day`. Returns
// those that stand, and those that are set aside.
fn recount_bans(
  rules: Policy,
  driver: Driver,
  before: [Ban],
  day: Date,
) -> (List<Ban>, List<SetAside>) {
  claim is_recount(rules, driver, before, [], result.0, result.1, day)

  var kept = List<Ban>(), set_aside = List<SetAside>()

  // It takes two tallies, since occasions and courses are shared out differently. An older ban has
  // the first call on an occasion, so only the earlier bans cut a line. But credit is free only if
  // no other ban uses it, even a later one that's yet to be recounted.
  var used_by_earlier = Tally {}, used_by_others = used_by_source(before)
  for at, ban in before {
    invariant is_recount(rules, driver, before[..at], before[at..], kept, set_aside, day)
    invariant is_tally(used_by_earlier, kept)
    invariant every source: Source {
      used_by_others.of(source) == used_points(kept, source) + used_points(before[at..], source)
    }

    used_by_others.apply(:give_back, ban.count.entries)
    spec others = kept + before[at + 1..]
    prove is_tally(used_by_others, others)
    count = cut_count(driver, ban.count, used_by_earlier, day, proof_only(kept))
    stands = count.reaches_limit()
      and withstands_credit(rules, driver, count, used_by_others, proof_only(others))
    if stands {
      used_by_earlier.apply(:use_up, count.entries)
      used_by_others.apply(:use_up, count.entries)
      kept.push(Ban {
        starts: ban.starts,
        months: ban_months(rules, kept, ban.starts, ban.ceiling),
        count,
        already_served: ban.already_served,
        ceiling: ban.ceiling,
      })
    } else {
      set_aside.push(ban.set_aside_on(day))
    }
  }

  (kept, set_aside)
}

// Cuts a ban's lines to the convictions that stand on `day`. `used` is what the `earlier` bans that
// stand have used.
fn cut_count(
  driver: Driver,
  count: Count,
  used: Tally,
  day: Date,
  earlier: ProofOnly<[Ban]>,
) -> Count {
  proved require is_tally(used, earlier)

  claim is_same_window(result, count) and result.points == counting.net(result.entries)
  claim result.entries == cut_lines(driver, earlier, count.entries, day)

  var total = 0, lines = List<Entry>()
  for line in count.entries {
    most = match line.source {
      :occasion(at) => driver.occasions[at].points_on(day) - used.of(line.source)
      :course(_) => total
    }

    points = min(most, line.points)
    if points > 0 {
      total += if line.source is :course(_) { -points } else { points }
      lines.push(Entry { ..line, points: Points(points) })
    }
  }

  Count { ..count, points: total, entries: lines }
}

// Returns whether a ban's `cut` lines reach its limit with all the course credit that's free.
// `used` is what the `others` use.
fn withstands_credit(
  rules: Policy,
  driver: Driver,
  cut: Count,
  used: Tally,
  others: ProofOnly<[Ban]>,
) -> Bool {
  proved require is_tally(used, others)

  claim result == is_beyond_credit(free_credit(rules, driver.courses, others), cut.entries, cut)

  occasions = cut.entries.filter(line => line.source is :occasion(_))
  spec unsorted = free_credit(rules, driver.courses, others) + occasions
  record = counting.with_courses(occasions, driver.courses, at => {
    Points(max(rules.course_points - used.of(:course(at)), 0))
  })

  prove is_permutation(record, unsorted)
  proof counting.a_total_is_the_highest_run(record, cut.window.months, cut.last_day)
  prove every from: Date {
    counting.run(record, cut.window.months, from, cut.last_day)
      == counting.run(unsorted, cut.window.months, from, cut.last_day)
  }

  counting.count(rules, driver.licensed, record, cut.window, cut.last_day).points >= cut.limit
}
