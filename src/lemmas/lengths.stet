// Bans that start on one day never lengthen each other, and none is shorter than a first ban.
part of bans

pub proof fn bans_of_one_day_never_lengthen_each_other(rules: Policy, driver: Driver, today: Date) {
  require imposed(rules, driver, today) returns _

  spec started = imposed(rules, driver, today).bans

  // Each is as long as it would be if it were the first of its day, with none of the others before
  // it. So they differ only by their ceilings.
  claim every later, ban in started {
    every first in 0..later {
      if started[first].starts == ban.starts {
        ban.months == length_after(rules, started[..first], ban.starts, ban.ceiling)
      }
    }
  } by {
    // All the bans between the two started on that day too.
    if started[first].starts == ban.starts {
      its_own_day_is_ignored(rules, started, first, later, ban.starts)
    }
  }

  // So someone who was never banned before serves just the length of a first ban.
  claim every at, ban in started {
    if ban.starts == started[0].starts { ban.months == rules.ban_months[0] }
  } by {
    if ban.starts == started[0].starts { its_own_day_is_ignored(rules, started, 0, at, ban.starts) }
  }
}

proof fn its_own_day_is_ignored(rules: Policy, bans: [Ban], from: Int, to: Int, day: Date) {
  require 0 <= from <= to <= bans.size, every at in from..to { day <= bans[at].starts }

  claim repeat_days(rules, bans[..to], day) == repeat_days(rules, bans[..from], day)

  decreases to

  if from < to { its_own_day_is_ignored(rules, bans, from, to - 1, day) }
}

spec fn none_is_too_short(rules: Policy, ledger: Ledger) -> Bool {
  every ban in ledger.bans { ban.months >= rules.ban_months[0] }
    and every aside in ledger.unreplaced { aside.months >= rules.ban_months[0] }
}

// Each ceiling comes from a ban that was no shorter than a first one itself.
proof fn a_day_makes_none_too_short(
  rules: Policy,
  driver: Driver,
  before: Ledger,
  after: Ledger,
  day: Date,
) {
  require is_next(rules, driver, before, after, day), none_is_too_short(rules, before)
  require are_sound(rules, driver, before.bans), are_sound(rules, driver, after.bans)

  claim none_is_too_short(rules, after)

  kept = after.bans[..kept_count(before, after)]
  set_aside = after.set_aside[before.set_aside.size..]
  if driver.has_reversal_on(day) {
    a_recount_invents_no_ban(rules, driver, before.bans, [], kept, set_aside, day)
    only_old_bans_are_set_aside(rules, driver, before.bans, [], kept, set_aside, day)
  }

  prove every aside in before.unreplaced + set_aside { aside.months >= rules.ban_months[0] }
  prove every ban in kept {
    (ban.ceiling else rules.ban_months[0]) >= rules.ban_months[0]
  }

  prove every ban in after.bans[kept.size..] {
    (ban.ceiling else rules.ban_months[0]) >= rules.ban_months[0]
  }
}
