// Only a ban that replaces another gets time off, and never more than was served.
part of bans

// A recount may since have taken the line that the two shared.
pub spec fn has_earned_its_time_off(
  driver: Driver,
  ban: Ban,
  formers: [SetAside],
  today: Date,
) -> Bool {
  ban.already_served == 0 or any former in formers {
    former.days_served == ban.already_served
      and ban.count.last_day < former.decided <= ban.starts
      and (is_replacement(ban, former)
        or not history.no_reversal_between(driver, ban.starts, today))
  }
}

spec fn is_time_off_earned(driver: Driver, ledger: Ledger, today: Date) -> Bool {
  opaque

  every former in ledger.unreplaced { ledger.set_aside.has(former) } and every ban in ledger.bans {
    has_earned_its_time_off(driver, ban, ledger.set_aside, today)
  }
}

proof fn a_day_gives_only_earned_time_off(
  rules: Policy,
  driver: Driver,
  before: Ledger,
  after: Ledger,
  day: Date,
  today: Date,
) {
  require is_next(rules, driver, before, after, day), is_time_off_earned(driver, before, today)
  require day <= today, every ban in before.bans { ban.starts < day }

  claim is_time_off_earned(driver, after, today)

  kept = after.bans[..kept_count(before, after)]
  lost = after.set_aside[before.set_aside.size..]
  prove every former in before.unreplaced + lost { after.set_aside.has(former) }
  prove every ban in after.bans[kept.size..] {
    has_earned_its_time_off(driver, ban, after.set_aside, today)
  }

  if driver.has_reversal_on(day) {
    a_recount_invents_no_ban(rules, driver, before.bans, kept, lost, day)
    prove every ban in kept { not history.no_reversal_between(driver, ban.starts, today) }
  }

  prove every ban in kept { has_earned_its_time_off(driver, ban, after.set_aside, today) }
}
