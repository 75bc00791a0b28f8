// What `imposed` claims leaves room for just one list of bans. So the bans up to a day depend on
// nothing that's decided later.
part of bans

// A ban that has started stays as it was, whatever is decided afterward, until a reversal.
pub proof fn earlier_bans_stand(rules: Policy, a: Driver, b: Driver, day: Date, later: Date) {
  require history.agree_until(a, b, day), day <= later, history.no_reversal_between(b, day, later)
  require imposed(rules, a, day) returns _, imposed(rules, b, later) returns _

  claim imposed(rules, a, day).bans.is_prefix_of(imposed(rules, b, later).bans)

  ours = imposed(rules, a, day).bans
  bans_agree(rules, a, b, ours, imposed(rules, b, later).bans, day, ours.size)
}

pub proof fn settled_for_both(rules: Policy, a: Driver, b: Driver, bans: [Ban], day: Date) {
  require history.agree_until(a, b, day)

  claim is_settled(rules, a, bans, day) == is_settled(rules, b, bans, day)

  same_records(rules, a, b, bans, day)
}

proof fn same_records(rules: Policy, a: Driver, b: Driver, bans: [Ban], day: Date) {
  require history.agree_until(a, b, day)

  claim every record: List<Entry> {
    is_record(rules, a, bans, day, record) == is_record(rules, b, bans, day, record)
  }
}

pub proof fn same_unused_entries(rules: Policy, a: Driver, b: Driver, bans: [Ban], day: Date) {
  require history.agree_until(a, b, day)

  claim if unused_entries(rules, a, bans, day) returns ours
      and unused_entries(rules, b, bans, day) returns theirs {
    identical(ours, theirs)
  }

  if unused_entries(rules, a, bans, day) returns ours
      and unused_entries(rules, b, bans, day) returns theirs {
    same_records(rules, a, b, bans, day)
    same_members_sorted(ours, theirs, counting.comes_before)
  }
}

proof fn same_count_is_due(
  rules: Policy,
  a: Driver,
  b: Driver,
  bans: [Ban],
  day: Date,
  ours: Count,
  theirs: Count,
) {
  require history.agree_until(a, b, day)
  require due(rules, a, bans, day) == ours, due(rules, b, bans, day) == theirs

  claim ours == theirs

  same_unused_entries(rules, a, b, bans, day)
}

// What `imposed` claims, of the days up to `today`.
spec fn follow_the_rules(rules: Policy, driver: Driver, bans: [Ban], today: Date) -> Bool {
  every at, ban in bans {
    due(rules, driver, bans[..at], ban.starts) == ban.count
      and ban.months == rules.ban_length(repeat_days(rules, bans[..at], ban.starts))
      and every earlier in bans[..at] { earlier.starts <= ban.starts }
  }
    and every day: Date {
      if day <= today { is_settled(rules, driver, started_by(bans, day), day) }
    }
}

// If one driver has a further ban, the other has one by the same day.
proof fn no_ban_comes_later(
  rules: Policy,
  a: Driver,
  b: Driver,
  ours: [Ban],
  theirs: [Ban],
  today: Date,
  at: Int,
) {
  require history.agree_until(a, b, today)
  require follow_the_rules(rules, a, ours, today), follow_the_rules(rules, b, theirs, today)
  require 0 <= at < ours.size,
    at <= theirs.size,
    ours[..at] == theirs[..at],
    ours[at].starts <= today

  claim at < theirs.size and theirs[at].starts <= ours[at].starts

  day = ours[at].starts

  // The ban was due on that day, so the other driver can't have ended the day without one.
  prove not is_settled(rules, a, ours[..at], day)
  settled_for_both(rules, a, b, ours[..at], day)
  if at == theirs.size or day < theirs[at].starts {
    filter_none(theirs[at..], ban => ban.starts <= day)
    filter_join(theirs[..at], theirs[at..], ban => ban.starts <= day)
  }
}

proof fn bans_agree(
  rules: Policy,
  a: Driver,
  b: Driver,
  ours: [Ban],
  theirs: [Ban],
  today: Date,
  size: Int,
) {
  require history.agree_until(a, b, today)
  require follow_the_rules(rules, a, ours, today), follow_the_rules(rules, b, theirs, today)
  require 0 <= size <= ours.size, every ban in ours { ban.starts <= today }

  claim size <= theirs.size and ours[..size] == theirs[..size]

  decreases size

  if size > 0 {
    at = size - 1
    bans_agree(rules, a, b, ours, theirs, today, at)
    no_ban_comes_later(rules, a, b, ours, theirs, today, at)
    no_ban_comes_later(rules, b, a, theirs, ours, today, at)
    same_count_is_due(rules, a, b, ours[..at], ours[at].starts, ours[at].count, theirs[at].count)
  }
}
