// The library's main call: where a driver stands on a given day.
part standing/cases, spec/balances, spec/cases
part lemmas/late_decisions, lemmas/margin

import time { Date }
import ./bans { Ban, Ledger, SetAside }
import ./calendar
import ./counting { Count, Entry }
import ./history { Driver, Occasion, Offense }
import ./license { License }
import ./policy { Points, Policy, Window }

// The points fall by `points` at the start of `day`.
pub data Expiration { day: Date, points: Int }

// The live points in one counting window, and how they'll fall if nothing else happens.
pub data Balance { count: Count, expirations: List<Expiration> }

pub data Standing {
  license: License,
  bans: List<Ban>,               // Those that stand, oldest first.
  set_aside: List<SetAside>,     // By start, and then by the day set aside.
  balances: List<Balance>,       // One for each of the policy's windows, with the longest first.
  points_to_ban: Int,            // The fewest points with which an offense today would bring a ban.
  lightest_ban_ticket: Points?,  // The least in the schedule that would. None if nothing would.
  pending: List<Pending>,        // Oldest first.
  pending_would_ban: Bool,       // Whether a ban follows if all of those are convicted.
  // Whether there are some, and convicting them all brings no ban, but one more ticket then would.
  pending_would_leave_one_ticket_away: Bool,
  closed: List<Closed>,  // By the offense's day, and then by ticket.
  premature_reinstatements: List<Date>,
}

// Returns the balance of the longest window, which has all of the driver's live points.
pub fn Standing.live(self) -> read Balance { @balances[0] }

// Works out where a driver stands at the end of `today`. Anything later is ignored.
pub fn assess(rules: Policy, driver: Driver, today: Date) -> Standing {
  claim result.bans == bans.imposed(rules, driver, today).bans
  claim is_permutation(result.set_aside, bans.imposed(rules, driver, today).set_aside)
  claim is_permutation(result.closed, all_closed(driver.occasions, today))
  claim result.license == license.status(driver, result.bans, today)

  // Points that a ban has used are never shown as live.
  claim every balance in result.balances {
    every entry in balance.count.entries {
      bans.is_available(rules, driver, result.bans, today, entry)
    }
  }

  // No occasion counts for more than its most serious conviction, in bans and live points together.
  claim every balance in result.balances {
    every at, occasion in driver.occasions {
      bans.used_points(result.bans, :occasion(at))
          + counting.points_from(balance.count.entries, :occasion(at))
        <= occasion.points_on(today)
    }
  }

  // Each window has a balance, with the unused points that are within it and today's limit.
  spec unused = bans.unused_entries(rules, driver, result.bans, today)
  claim result.balances.size == rules.windows.size
  claim every window in rules.windows {
    any balance in result.balances { balance.count.window == window }
  }

  claim every window in rules.windows { window.months <= result.live().count.window.months }
  claim every balance in result.balances {
    count = balance.count
    count.points == counting.total(unused, count.window.months, today)
      and count.limit == rules.limit(count.window, driver.licensed, today)
  }

  // If nothing else happens, the points fall on the days that are shown, by as much as is shown.
  claim every balance in result.balances {
    every day: Date {
      if today <= day {
        counting.total(counting.up_to(unused, today), balance.count.window.months, day)
          == balance.count.points - expired_by(balance.expirations, day)
      }
    }
  }

  claim every balance in result.balances { are_upcoming(balance.expirations, today) }

  // Nobody is left at a limit without a ban.
  claim bans.is_settled(rules, driver, result.bans, today)
  claim result.points_to_ban >= 1

  // The margin takes one window to its limit, and anything less takes none.
  claim every window in rules.windows {
    result.points_to_ban <= room(rules, driver.licensed, unused, window, today)
  }

  claim any window in rules.windows {
    result.points_to_ban == room(rules, driver.licensed, unused, window, today)
  }

  // A driver is one ticket away if the schedule has any that's heavy enough.
  claim every _, points in rules.schedule {
    (result.lightest_ban_ticket is some(lightest) and lightest <= points)
      == (points >= result.points_to_ban)
  }

  claim if result.lightest_ban_ticket is some(lightest) { rules.schedule.values().has(lightest) }

  // Every pending case is listed, with a warning if convicting them all would bring a ban.
  claim is_permutation(result.pending, all_pending(driver.occasions, today))
  claim result.pending_would_ban
    == not bans.is_settled(rules, with_pending_convicted(driver, today), result.bans, today)

  // Failing that, they have a warning if a ticket from the schedule would then fill a window.
  claim result.pending_would_leave_one_ticket_away
    == (not result.pending.is_empty()
      and not result.pending_would_ban
      and is_one_ticket_away(rules, with_pending_convicted(driver, today), result.bans, today))

  Ledger { bans: started, set_aside, .. } = bans.imposed(rules, driver, today)
  record = bans.unused_entries(rules, driver, started, today)
  proof a_clear_record_has_room(rules, driver.licensed, record, today)
  counts = live_counts(rules, driver.licensed, record, today)
  points_to_ban = margin(counts)
  prove every count in counts {
    rules.windows.has(count.window)
      and count.limit - count.points == room(rules, driver.licensed, record, count.window, today)
  }

  balances =
    counts.map(count => Balance { expirations: expirations(rules, driver.licensed, count), count })

  // A count draws only on the record, which has nothing that a ban has used.
  prove every entry: Entry {
    if counting.is_drawn_from(record, entry) {
      bans.is_available(rules, driver, started, today, entry)
    }
  }

  cases = pending_cases(driver, today)
  if_convicted = with_pending_convicted(driver, today)
  would_ban = bans.due(rules, if_convicted, started, today) is not none

  Standing {
    license: license.status(driver, started, today),
    balances,
    points_to_ban,
    lightest_ban_ticket: lightest_ticket(rules, points_to_ban),
    pending_would_ban: would_ban,
    pending_would_leave_one_ticket_away: not cases.is_empty()
      and not would_ban
      and is_one_ticket_away(rules, if_convicted, started, today),
    pending: cases,
    closed: closed_cases(driver, today),
    premature_reinstatements: license.premature_reinstatements(driver, started, today),
    bans: started,
    set_aside: set_aside.sorted_by(aside => (aside.starts, aside.decided)),
  }
}

// Returns whether the schedule has a ticket that would take a window to its limit today.
fn is_one_ticket_away(rules: Policy, driver: Driver, started: [Ban], today: Date) -> Bool {
  spec unused = bans.unused_entries(rules, driver, started, today)
  claim result == any points in rules.schedule.values() {
    any window in rules.windows {
      points >= room(rules, driver.licensed, unused, window, today)
    }
  }

  record = bans.unused_entries(rules, driver, started, today)
  lightest_ticket(rules, margin(live_counts(rules, driver.licensed, record, today))) is not none
}

// Counts each of the policy's windows, with the longest first.
fn live_counts(rules: Policy, licensed: Date, record: [Entry], today: Date) -> List<Count> {
  rules.windows
    .sorted_by(window => -window.months)
    .map(window => counting.count(rules, licensed, record, window, today))
}

// Returns how many points the tightest window is short of its limit.
fn margin(counts: [Count]) -> Int {
  counts.map(count => count.limit - count.points).min() else panic("a policy has a window")
}

// Returns the least points of any ticket in the schedule that has `at_least` that many.
fn lightest_ticket(rules: Policy, at_least: Int) -> Points? {
  rules.schedule.values().filter(points => points >= at_least).min()
}

// Counts again on each day that an entry leaves the window. An offense's own points wouldn't do,
// since a course may have taken some of them off already.
fn expirations(rules: Policy, licensed: Date, live: Count) -> List<Expiration> {
  spec months = live.window.months
  proved require live.entries.strictly_sorted(counting.comes_before)
  proved require every entry in live.entries {
    counting.is_within(entry.day, months, live.last_day)
  }

  proved require live.points == counting.total(live.entries, months, live.last_day)

  claim are_upcoming(result, live.last_day)
  claim every day: Date {
    if live.last_day <= day {
      counting.total(live.entries, months, day) == live.points - expired_by(result, day)
    }
  }

  var upcoming = List<Expiration>(), points = live.points
  spec var reached = live.last_day  // The day that was last counted.
  for at, entry in live.entries {
    invariant live.last_day <= reached and points == counting.total(live.entries, months, reached)
    invariant every day: Date {
      if day < reached and live.last_day <= day {
        every staying in live.entries[at..] { calendar.whole_months(staying.day, day) < months }
      }
    }

    invariant every expiration in upcoming { expiration.day <= reached }
    invariant every day: Date {
      if live.last_day <= day {
        live.points - expired_by(upcoming, day)
          == if day < reached { counting.total(live.entries, months, day) } else { points }
      }
    }

    proof counting.nothing_expires_before_the_next_entry(live.entries, months, at, reached)
    day = calendar.period_end(entry.day, live.window.months) else break
    left = counting.count(rules, licensed, live.entries, live.window, day).points
    proof counting.totals_only_fall(live.entries, months, reached, day)
    if left < points { upcoming.push(Expiration { day, points: points - left }) }
    points = left
    spec reached = day
  }

  prove every day: Date {
    if reached <= day { counting.total(live.entries, months, day) == points }
  } by {
    counting.totals_hold_until_an_entry_leaves(live.entries, months, reached, day)
  }

  upcoming
}
