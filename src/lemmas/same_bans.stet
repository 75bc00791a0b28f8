// What `after_day` claims leaves room for just one ledger. So the bans up to a day depend on
// nothing that's decided later.
part of bans

pub proof fn same_bans_are_imposed(rules: Policy, a: Driver, b: Driver, day: Date) {
  require history.agree_until(a, b, day)
  require imposed(rules, a, day) returns _, imposed(rules, b, day) returns _

  claim imposed(rules, a, day) == imposed(rules, b, day)

  earlier_days_come_first(b, a, decision_days(b, day), decision_days(a, day), day, day)
  same_replay(rules, a, b, decision_days(a, day), day)
}

// A ban that has started stays as it was, whatever is decided afterward, until a reversal.
pub proof fn earlier_bans_stand(rules: Policy, a: Driver, b: Driver, day: Date, later: Date) {
  require history.agree_until(a, b, day), day <= later, history.no_reversal_between(b, day, later)
  require imposed(rules, a, day) returns _, imposed(rules, b, later) returns _

  claim imposed(rules, a, day).bans.is_prefix_of(imposed(rules, b, later).bans)

  first = decision_days(a, day)
  days = decision_days(b, later)
  earlier_days_come_first(a, b, first, days, day, later)
  same_replay(rules, a, b, first, day)
  bans_are_only_added(rules, b, days, first.size, imposed(rules, b, later))
}

proof fn bans_are_only_added(
  rules: Policy,
  driver: Driver,
  days: [Date],
  from: Int,
  after: Ledger,
) {
  require 0 <= from <= days.size, replayed(rules, driver, days) == after
  require every at in from..days.size { not driver.has_reversal_on(days[at]) }

  claim replayed(rules, driver, days[..from]) is some(first) and first.bans.is_prefix_of(after.bans)

  if from < days.size and replayed(rules, driver, days[..days.size - 1]) is some(before) {
    bans_are_only_added(rules, driver, days[..days.size - 1], from, before)
  }
}

spec fn are_decision_days(driver: Driver, days: [Date], today: Date) -> Bool {
  days.strictly_sorted((a, b) => a < b) and every day: Date {
    days.has(day) == (day <= today and is_decision_day(driver, day))
  }
}

proof fn earlier_days_come_first(
  a: Driver,
  b: Driver,
  first: [Date],
  days: [Date],
  day: Date,
  later: Date,
) {
  require history.agree_until(a, b, day), day <= later
  require are_decision_days(a, first, day), are_decision_days(b, days, later)

  claim first.size <= days.size and days[..first.size] == first
  claim every at in first.size..days.size { day < days[at] }

  prove every past: Date {
    if past <= day { is_decision_day(a, past) == is_decision_day(b, past) }
  } by {
    same_decisions(a, b, past, day)
  }

  size = days.find_where(next => day < next) else days.size
  same_members_sorted(first, days[..size], (x, y) => x < y)
}

proof fn same_decisions(a: Driver, b: Driver, day: Date, today: Date) {
  require history.agree_until(a, b, today), day <= today

  claim history.agree_until(a, b, day)
  claim was_convicted_on(a, day) == was_convicted_on(b, day)
  claim a.has_reversal_on(day) == b.has_reversal_on(day)
}

proof fn same_points(a: Driver, b: Driver, day: Date) {
  require history.agree_until(a, b, day)

  claim every at, ours in a.occasions { ours.points_on(day) == b.occasions[at].points_on(day) }
}

pub proof fn settled_for_both(rules: Policy, a: Driver, b: Driver, bans: [Ban], day: Date) {
  require history.agree_until(a, b, day)

  claim is_settled(rules, a, bans, day) == is_settled(rules, b, bans, day)

  same_records(rules, a, b, bans, day)
}

proof fn same_records(rules: Policy, a: Driver, b: Driver, bans: [Ban], day: Date) {
  require history.agree_until(a, b, day)

  claim every record: List<Entry> {
    is_record(rules, a, bans, day, record) == is_record(rules, b, bans, day, record)
  }
}

pub proof fn same_unused_entries(rules: Policy, a: Driver, b: Driver, bans: [Ban], day: Date) {
  require history.agree_until(a, b, day)

  claim if unused_entries(rules, a, bans, day) returns ours
      and unused_entries(rules, b, bans, day) returns theirs {
    identical(ours, theirs)
  }

  if unused_entries(rules, a, bans, day) returns ours
      and unused_entries(rules, b, bans, day) returns theirs {
    same_records(rules, a, b, bans, day)
    same_members_sorted(ours, theirs, counting.comes_before)
  }
}

proof fn same_count_is_due(
  rules: Policy,
  a: Driver,
  b: Driver,
  bans: [Ban],
  day: Date,
  ours: Count,
  theirs: Count,
) {
  require history.agree_until(a, b, day)
  require due(rules, a, bans, day) == ours, due(rules, b, bans, day) == theirs

  claim ours == theirs

  same_unused_entries(rules, a, b, bans, day)
}

proof fn same_cut(a: Driver, b: Driver, earlier: [Ban], lines: [Entry], day: Date) {
  require history.agree_until(a, b, day)

  claim cut_lines(a, earlier, lines, day) == cut_lines(b, earlier, lines, day)

  same_points(a, b, day)
  if lines.size > 0 { same_cut(a, b, earlier, lines[..lines.size - 1], day) }
}

proof fn same_recount(
  rules: Policy,
  a: Driver,
  b: Driver,
  before: [Ban],
  later: [Ban],
  ours: [Ban],
  our_set_aside: [SetAside],
  theirs: [Ban],
  their_set_aside: [SetAside],
  day: Date,
) {
  require history.agree_until(a, b, day)
  require is_recount(rules, a, before, later, ours, our_set_aside, day)
  require is_recount(rules, b, before, later, theirs, their_set_aside, day)

  claim ours == theirs and our_set_aside == their_set_aside

  if before.last() is some(ban) {
    we_keep = if keeps_the_last(rules, a, before, later, ours, our_set_aside, day) { 1 } else { 0 }
    they_keep = if keeps_the_last(rules, b, before, later, theirs, their_set_aside, day) {
      1
    } else {
      0
    }

    earlier = ours[..ours.size - we_keep]
    same_recount(
      rules,
      a,
      b,
      before[..before.size - 1],
      [ban] + later,
      earlier,
      our_set_aside[..our_set_aside.size - 1 + we_keep],
      theirs[..theirs.size - they_keep],
      their_set_aside[..their_set_aside.size - 1 + they_keep],
      day,
    )
    same_cut(a, b, earlier, ban.count.entries, day)
  }
}

proof fn same_new_bans(
  rules: Policy,
  a: Driver,
  b: Driver,
  ours: [Ban],
  theirs: [Ban],
  unreplaced: [SetAside],
  from: Int,
  day: Date,
) {
  require history.agree_until(a, b, day)
  require are_due_from(rules, a, ours, from, day), is_settled(rules, a, ours, day)
  require are_due_from(rules, b, theirs, from, day), is_settled(rules, b, theirs, day)
  require every at in from..ours.size { has_relief(ours[at], unreplaced) }
  require every at in from..theirs.size { has_relief(theirs[at], unreplaced) }
  require ours[..from] == theirs[..from]

  claim ours == theirs

  decreases ours.size - from

  settled_for_both(rules, a, b, ours[..from], day)
  prove (from == ours.size) == is_settled(rules, a, ours[..from], day)
  prove (from == theirs.size) == is_settled(rules, b, theirs[..from], day)
  if from < ours.size {
    same_count_is_due(rules, a, b, ours[..from], day, ours[from].count, theirs[from].count)
    same_new_bans(rules, a, b, ours, theirs, unreplaced, from + 1, day)
  }
}

proof fn same_next(
  rules: Policy,
  a: Driver,
  b: Driver,
  before: Ledger,
  ours: Ledger,
  theirs: Ledger,
  day: Date,
) {
  require history.agree_until(a, b, day)
  require is_next(rules, a, before, ours, day), is_next(rules, b, before, theirs, day)

  claim ours == theirs

  same_decisions(a, b, day, day)
  kept = kept_count(before, ours)
  if a.has_reversal_on(day) {
    same_recount(
      rules,
      a,
      b,
      before.bans,
      [],
      ours.bans[..kept],
      ours.set_aside[before.set_aside.size..],
      theirs.bans[..kept_count(before, theirs)],
      theirs.set_aside[before.set_aside.size..],
      day,
    )
  }

  unreplaced = before.unreplaced + ours.set_aside[before.set_aside.size..]
  same_new_bans(rules, a, b, ours.bans, theirs.bans, unreplaced, kept, day)
}

proof fn same_replay(rules: Policy, a: Driver, b: Driver, days: [Date], today: Date) {
  require history.agree_until(a, b, today), every day in days { day <= today }

  claim if replayed(rules, a, days) is some(ours) and replayed(rules, b, days) is some(theirs) {
    ours == theirs
  }

  if days.last() is some(day)
      and replayed(rules, a, days[..days.size - 1]) is some(before)
      and replayed(rules, a, days) is some(ours)
      and replayed(rules, b, days) is some(theirs) {
    same_replay(rules, a, b, days[..days.size - 1], today)
    same_next(rules, a, b, before, ours, theirs, day)
  }
}
