// What a reversal does to the bans that have already started.
part of bans

// Recounts each ban, oldest first, on the convictions that stand at the end of `day`. Returns
// those that stand, and those that are set aside.
fn recount_bans(
  rules: Policy,
  driver: Driver,
  before: [Ban],
  day: Date,
) -> (List<Ban>, List<SetAside>) {
  claim is_recount(rules, driver, before, [], result.0, result.1, day)

  var bans = List<Ban>(), set_aside = List<SetAside>(), used = Map<Source, Int>()
  var held = used_by_source(before)  // By the bans that stand so far, and those yet to be cut.
  for at, ban in before {
    invariant is_recount(rules, driver, before[..at], before[at..], bans, set_aside, day)
    invariant is_tally(used, bans)
    invariant every source: Source {
      (held.get(source) else 0) == used_points(bans, source) + used_points(before[at..], source)
    }

    give_back(edit held, ban.count.entries)
    spec others = bans + before[at + 1..]
    count = cut_count(driver, ban.count, used, day, proof_only(bans))
    if count.reaches_limit() and withstands_credit(rules, driver, count, held, proof_only(others)) {
      months = ban_months(rules, bans, ban.starts, ban.ceiling)
      use_up(edit used, count.entries)
      use_up(edit held, count.entries)
      bans.push(Ban {
        starts: ban.starts,
        months,
        count,
        already_served: ban.already_served,
        ceiling: ban.ceiling,
      })
    } else {
      set_aside.push(ban.set_aside_on(day))
    }
  }

  (bans, set_aside)
}

// Cuts a ban's lines. `used` is what the `earlier` bans that stand have used.
fn cut_count(
  driver: Driver,
  count: Count,
  used: Map<Source, Int>,
  day: Date,
  earlier: ProofOnly<[Ban]>,
) -> Count {
  proved require is_tally(used, earlier)

  claim is_same_window(result, count) and result.points == counting.net(result.entries)
  claim result.entries == cut_lines(driver, earlier, count.entries, day)

  var total = 0, lines = List<Entry>()
  for line in count.entries {
    most = match line.source {
      :occasion(at) => driver.occasions[at].points_on(day) - (used.get(line.source) else 0)
      :course(_) => total
    }

    points = min(most, line.points)
    if points > 0 {
      total += if line.source is :course(_) { -points } else { points }
      lines.push(Entry { ..line, points: Points(points) })
    }
  }

  Count { ..count, points: total, entries: lines }
}

// Returns whether a ban's `cut` lines reach its limit with all the course credit that's free.
// `held` is what the `others` use.
fn withstands_credit(
  rules: Policy,
  driver: Driver,
  cut: Count,
  held: Map<Source, Int>,
  others: ProofOnly<[Ban]>,
) -> Bool {
  proved require is_tally(held, others)

  claim result == is_beyond_credit(free_credit(rules, driver.courses, others), cut.entries, cut)

  credit = List.filled_by(driver.courses.size, at => Entry {
    day: driver.courses[at],
    source: :course(at),
    points: Points(max(rules.course_points - (held.get(:course(at)) else 0), 0)),
  })

  prove credit == free_credit(rules, driver.courses, others)

  var record = credit + cut.entries.filter(line => line.source is :occasion(_))
  spec unsorted = record
  record.sort_by(entry => entry.day)  // It's stable, so a course comes before its day's offenses.
  proof counting.a_total_is_the_highest_run(record, cut.window.months, cut.last_day)
  prove every from: Date {
    counting.run(record, cut.window.months, from, cut.last_day)
      == counting.run(unsorted, cut.window.months, from, cut.last_day)
  }

  counting.count(rules, driver.licensed, record, cut.window, cut.last_day).points >= cut.limit
}
