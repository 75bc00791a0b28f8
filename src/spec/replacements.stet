// The rules on which bans a new one replaces, and what it gets from them.
part of bans

pub spec fn is_set_aside_as(ban: Ban, aside: SetAside, day: Date) -> Bool {
  aside.starts == ban.starts
    and aside.decided == day
    and aside.months == ban.months
    and aside.lines == ban.count.entries
    and aside.days_served == served_before(ban, day)
}

// The days from the ban's start to `day` or its end, whichever is sooner, and those that it had
// already served.
pub spec fn served_before(ban: Ban, day: Date) -> Int {
  length = max(calendar.period_days(ban.starts, ban.months) - ban.already_served, 0)
  min(time.days_between(ban.starts, day), length) + ban.already_served
}

// The ban has an occasion that the old one had, and no offense from the day of that appeal or
// later. It doesn't start before that day.
pub spec fn is_replacement(ban: Ban, aside: SetAside) -> Bool {
  aside.decided <= ban.starts
    and ban.count.last_day < aside.decided
    and any line in ban.count.entries {
      any had in aside.lines { line.source is :occasion(_) and line.source == had.source }
    }
}

// A ban's relief is its time off and its ceiling.
pub spec fn has_relief(ban: Ban, unreplaced: [SetAside]) -> Bool {
  has_time_off(ban, unreplaced) and has_ceiling(ban, unreplaced)
}

// The ban has the largest figure of those that it replaces, and nothing if there are none.
pub spec fn has_time_off(ban: Ban, unreplaced: [SetAside]) -> Bool {
  every aside in unreplaced {
    if is_replacement(ban, aside) { aside.days_served <= ban.already_served }
  }
    and (ban.already_served == 0 or any aside in unreplaced {
      is_replacement(ban, aside) and aside.days_served == ban.already_served
    })
}

// Its ceiling is the most months of any that it replaces, and it has none if there are none.
pub spec fn has_ceiling(ban: Ban, unreplaced: [SetAside]) -> Bool {
  ceiling = ban.ceiling else return every aside in unreplaced { not is_replacement(ban, aside) }
  every aside in unreplaced {
    if is_replacement(ban, aside) { aside.months <= ceiling }
  } and any aside in unreplaced { is_replacement(ban, aside) and aside.months == ceiling }
}

// The ban has no more months than the longest of those that it replaces.
pub spec fn is_within_longest_replaced(ban: Ban, unreplaced: [SetAside]) -> Bool {
  every aside in unreplaced { not is_replacement(ban, aside) }
    or any aside in unreplaced { is_replacement(ban, aside) and ban.months <= aside.months }
}

// Each of one day's new bans takes its relief from all of `before`. Just those that none of them
// replaces are left for later days.
pub spec fn hands_on_relief_once(added: [Ban], before: [SetAside], after: [SetAside]) -> Bool {
  every ban in added { has_relief(ban, before) } and after == not_replaced_by(added, before)
}

pub spec fn not_replaced_by(added: [Ban], set_aside: [SetAside]) -> [SetAside] {
  set_aside.filter(aside => not any ban in added { is_replacement(ban, aside) })
}

// A recount may since have taken the line that the two shared.
pub spec fn has_earned_its_time_off(
  driver: Driver,
  ban: Ban,
  set_aside: [SetAside],
  today: Date,
) -> Bool {
  ban.already_served == 0 or any aside in set_aside {
    aside.days_served == ban.already_served
      and ban.count.last_day < aside.decided <= ban.starts
      and (is_replacement(ban, aside) or not history.no_reversal_between(driver, ban.starts, today))
  }
}

// On how many days before `day` the driver had a ban that hadn't ended.
pub spec fn days_banned(rules: Policy, driver: Driver, day: Date) -> Int {
  claim result >= 0

  decreases time.epoch_day(day) + 719_528

  eve = day.plus_days(-1) else return 0
  was_banned = ledger_on(rules, driver, eve) is some(ledger)
    and any ban in ledger.bans { not ban.is_served_by(eve) }
  days_banned(rules, driver, eve) + if was_banned { 1 } else { 0 }
}

// To a proof, an optional result is none if the call doesn't return.
fn ledger_on(rules: Policy, driver: Driver, day: Date) -> Ledger? { imposed(rules, driver, day) }
