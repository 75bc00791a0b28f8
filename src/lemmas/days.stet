// What `imposed` claims is kept true by each day that it replays.
part of bans

// The ledger after each of `days` in turn, or none if working it out doesn't finish.
spec fn replayed(rules: Policy, driver: Driver, days: [Date]) -> Ledger? {
  day = days.last() else return Ledger {}
  before = try replayed(rules, driver, days[..days.size - 1])
  next_ledger(rules, driver, before, day)
}

// To a proof, an optional result is none if the call doesn't return.
fn next_ledger(rules: Policy, driver: Driver, before: Ledger, day: Date) -> Ledger? {
  after_day(rules, driver, before, day)
}

proof fn a_day_invents_no_older_ban(
  rules: Policy,
  driver: Driver,
  before: Ledger,
  after: Ledger,
  day: Date,
) {
  require is_next(rules, driver, before, after, day)

  claim every ban in after.bans {
    ban.starts == day or any was in before.bans { is_same_ban(was, ban) }
  }

  if driver.has_reversal_on(day) {
    kept = after.bans[..kept_count(before, after)]
    a_recount_invents_no_ban(
      rules,
      driver,
      before.bans,
      [],
      kept,
      after.set_aside[before.set_aside.size..],
      day,
    )
  }
}

// Each ban reaches its limit, starts no sooner than those before it, and takes its length from
// them.
spec fn are_sound(rules: Policy, driver: Driver, bans: [Ban]) -> Bool {
  every at, ban in bans {
    is_founded(rules, driver, ban.count)
      and ban.months == length_after(rules, bans[..at], ban.starts, ban.ceiling)
      and every earlier in bans[..at] { earlier.starts <= ban.starts }
  }
}

proof fn a_day_keeps_bans_sound(
  rules: Policy,
  driver: Driver,
  before: Ledger,
  after: Ledger,
  day: Date,
) {
  require is_next(rules, driver, before, after, day), are_sound(rules, driver, before.bans)
  require every ban in before.bans { ban.starts < day }

  claim are_sound(rules, driver, after.bans)

  kept = after.bans[..kept_count(before, after)]
  if driver.has_reversal_on(day) {
    a_recount_keeps_bans_sound(
      rules,
      driver,
      before.bans,
      [],
      kept,
      after.set_aside[before.set_aside.size..],
      day,
    )
  }

  a_day_invents_no_older_ban(rules, driver, before, after, day)
}

// `eve` is any day since the last reversal before `day`.
proof fn a_day_overdraws_nothing(
  rules: Policy,
  driver: Driver,
  before: Ledger,
  after: Ledger,
  eve: Date,
  day: Date,
) {
  require is_next(rules, driver, before, after, day), are_sound(rules, driver, before.bans)
  require overdraw_nothing(rules, driver, before.bans, eve), eve <= day
  require every between: Date {
    if eve < between < day { not is_decision_day(driver, between) }
  }

  claim overdraw_nothing(rules, driver, after.bans, day)

  kept = after.bans[..kept_count(before, after)]
  set_aside = after.set_aside[before.set_aside.size..]
  if driver.has_reversal_on(day) {
    prove every source: Source {
      used_points(kept, source) <= worth(rules, driver, day, source)
    } by {
      a_recount_overdraws_nothing(rules, driver, before.bans, [], kept, set_aside, day, source)
    }
  } else {
    only_a_reversal_lowers_worth(rules, driver, eve, day)
  }

  new_bans_overdraw_nothing(rules, driver, after.bans, kept.size, after.bans.size, day)
}

// The bans that have started since the last reversal up to `today` are just those that were due.
spec fn are_as_due(rules: Policy, driver: Driver, bans: [Ban], days: [Date], today: Date) -> Bool {
  opaque

  every at, ban in bans {
    if history.no_reversal_between(driver, ban.starts, today) {
      due(rules, driver, bans[..at], ban.starts) == ban.count
    }
  }
    and every day in days {
      if history.no_reversal_between(driver, day, today) {
        is_settled(rules, driver, started_by(bans, day), day)
      }
    }
}

proof fn a_day_keeps_bans_as_due(
  rules: Policy,
  driver: Driver,
  before: Ledger,
  after: Ledger,
  days: [Date],
  done: Int,
  today: Date,
) {
  require 0 <= done < days.size, days[done] <= today
  require is_next(rules, driver, before, after, days[done])
  require are_as_due(rules, driver, before.bans, days[..done], today)
  require every ban in before.bans { ban.starts < days[done] }
  require every past in days[..done] { past < days[done] }

  claim are_as_due(rules, driver, after.bans, days[..done + 1], today)

  day = days[done]
  if driver.has_reversal_on(day) {
    kept = after.bans[..kept_count(before, after)]
    a_recount_invents_no_ban(
      rules,
      driver,
      before.bans,
      [],
      kept,
      after.set_aside[before.set_aside.size..],
      day,
    )

    // The recount may have changed any ban, so nothing is owed about the days before it.
    prove every past: Date {
      if past < day { not history.no_reversal_between(driver, past, today) }
    }
  }
}
