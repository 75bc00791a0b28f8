// The rules on how a driver's bans change from one day to a later one.
part of bans

// A dismissal's day isn't one, since it changes no points.
pub spec fn is_decision_day(driver: Driver, day: Date) -> Bool {
  was_convicted_on(driver, day) or driver.has_reversal_on(day)
}

pub spec fn was_convicted_on(driver: Driver, day: Date) -> Bool {
  any occasion in driver.occasions {
    any offense in occasion.offenses { offense.convicted == day }
  }
}

pub spec fn started_by(bans: [Ban], day: Date) -> [Ban] { bans.filter(ban => ban.starts <= day) }

// `after` has the bans of `before`, recounted if `day` has a reversal, and then those that fall
// due, which take their time off and ceilings from those set aside and not yet replaced.
pub spec fn is_next(
  rules: Policy,
  driver: Driver,
  before: Ledger,
  after: Ledger,
  day: Date,
) -> Bool {
  opaque

  kept = kept_count(before, after)
  before.set_aside.is_prefix_of(after.set_aside)
    and are_due_from(rules, driver, after.bans, kept, day)
    and is_settled(rules, driver, after.bans, day)
    and hands_on_relief_once(
      after.bans[kept..],
      before.unreplaced + after.set_aside[before.set_aside.size..],
      after.unreplaced,
    )
    and if driver.has_reversal_on(day) {
      is_recount(
        rules,
        driver,
        before.bans,
        [],
        after.bans[..kept],
        after.set_aside[before.set_aside.size..],
        day,
      )
    } else {
      after.bans[..kept] == before.bans
    }
}

pub spec fn kept_count(before: Ledger, after: Ledger) -> Int {
  before.bans.size - (after.set_aside.size - before.set_aside.size)
}

// From the position `from` on, each ban starts on `day`, and was due given those before it.
pub spec fn are_due_from(rules: Policy, driver: Driver, bans: [Ban], from: Int, day: Date) -> Bool {
  0 <= from <= bans.size and every at in from..bans.size {
    bans[at].starts == day
      and due(rules, driver, bans[..at], day) == bans[at].count
      and bans[at].months == length_after(rules, bans[..at], day, bans[at].ceiling)
  }
}

// No ban appears on a past day. Each that there was keeps its start, or is set aside for good.
pub spec fn descends_from(before: Ledger, after: Ledger, day: Date) -> Bool {
  every ban in after.bans {
    day < ban.starts or any was in before.bans { is_same_ban(was, ban) }
  }
    and every was in before.bans { is_accounted_for(was, after.bans, after.set_aside) }
    and before.set_aside.is_prefix_of(after.set_aside)
}

pub spec fn is_accounted_for(was: Ban, kept: [Ban], set_aside: [SetAside]) -> Bool {
  any ban in kept { is_same_ban(was, ban) } or any aside in set_aside { aside.starts == was.starts }
}
