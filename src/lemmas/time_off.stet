// Only a ban that replaces another gets time off, and never more than was served.
part of bans

spec fn is_time_off_earned(driver: Driver, ledger: Ledger, today: Date) -> Bool {
  opaque

  every aside in ledger.unreplaced { ledger.set_aside.has(aside) } and every ban in ledger.bans {
    has_earned_its_time_off(driver, ban, ledger.set_aside, today)
  }
}

proof fn a_day_gives_only_earned_time_off(
  rules: Policy,
  driver: Driver,
  before: Ledger,
  after: Ledger,
  day: Date,
  today: Date,
) {
  require is_next(rules, driver, before, after, day), is_time_off_earned(driver, before, today)
  require day <= today, every ban in before.bans { ban.starts < day }

  claim is_time_off_earned(driver, after, today)

  kept = after.bans[..kept_count(before, after)]
  set_aside = after.set_aside[before.set_aside.size..]
  prove every aside in before.unreplaced + set_aside { after.set_aside.has(aside) }
  prove every ban in after.bans[kept.size..] {
    has_earned_its_time_off(driver, ban, after.set_aside, today)
  }

  if driver.has_reversal_on(day) {
    a_recount_invents_no_ban(rules, driver, before.bans, [], kept, set_aside, day)
  }

  prove every ban in kept { has_earned_its_time_off(driver, ban, after.set_aside, today) }
}

// However many appeals there are, no ban has more time off than the days before it on which the
// driver was banned, as things stood on each of those days.
pub proof fn time_off_was_really_served(rules: Policy, driver: Driver, today: Date) {
  require every day: Date {
    if day <= today { imposed(rules, driver, day) returns _ }
  }

  require imposed(rules, driver, today) returns _

  claim every ban in imposed(rules, driver, today).bans {
    ban.already_served <= days_banned(rules, driver, ban.starts)
  }

  no_day_is_invented(rules, driver, today)
}

// Nothing that the ledger could pass on to a new ban on `day` is more than `most`.
spec fn passes_on_at_most(ledger: Ledger, day: Date, most: Int) -> Bool {
  every ban in ledger.bans { served_before(ban, day) <= most }
    and every aside in ledger.unreplaced { aside.days_served <= most }
}

proof fn no_day_is_invented(rules: Policy, driver: Driver, today: Date) {
  require every day: Date {
    if day <= today { imposed(rules, driver, day) returns _ }
  }

  require imposed(rules, driver, today) returns _

  spec after = imposed(rules, driver, today)
  claim passes_on_at_most(after, today, days_banned(rules, driver, today))
  claim every ban in after.bans { ban.already_served <= days_banned(rules, driver, ban.starts) }

  decreases time.epoch_day(today) + 719_528

  most = days_banned(rules, driver, today)
  if today.plus_days(-1) is some(eve) {
    prove time.days_between(eve, today) == 1 and eve < today
    before = imposed(rules, driver, eve)
    no_day_is_invented(rules, driver, eve)
    prove passes_on_at_most(before, today, most)
    each_day_follows_from_its_eve(rules, driver, eve, today)
    if is_decision_day(driver, today) {
      a_reversal_never_lengthens_a_ban_or_moves_its_start(rules, driver, eve, today)
      a_day_passes_on_no_more(rules, driver, before, after, today, most)
    }
  } else if is_decision_day(driver, today) {
    prove decision_days(driver, today) == [today]
    a_day_passes_on_no_more(rules, driver, Ledger {}, after, today, most)
  }
}

proof fn a_day_passes_on_no_more(
  rules: Policy,
  driver: Driver,
  before: Ledger,
  after: Ledger,
  day: Date,
  most: Int,
) {
  require is_next(rules, driver, before, after, day),
    passes_on_at_most(before, day, most),
    most >= 0
  require every was in before.bans {
    every ban in after.bans {
      if is_same_ban(was, ban) { ban.months <= was.months }
    }
  }

  claim passes_on_at_most(after, day, most)

  kept = after.bans[..kept_count(before, after)]
  set_aside = after.set_aside[before.set_aside.size..]
  if driver.has_reversal_on(day) {
    a_recount_invents_no_ban(rules, driver, before.bans, [], kept, set_aside, day)
    only_old_bans_are_set_aside(rules, driver, before.bans, [], kept, set_aside, day)
    prove every was in before.bans {
      every ban in kept {
        if is_same_ban(was, ban) { served_before(ban, day) <= most }
      }
    } by {
      // A recount can only lower a ban's months, and so the days served under it.
      if is_same_ban(was, ban) {
        calendar.more_months_are_no_fewer_days(ban.starts, ban.months, was.months)
      }
    }
  }

  prove every aside in before.unreplaced + set_aside { aside.days_served <= most }
  prove every ban in after.bans[kept.size..] { served_before(ban, day) <= most }
}
