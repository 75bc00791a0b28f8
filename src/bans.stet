// Works out a driver's bans, by replaying the convictions in the order that they were decided.
import time { Date }
import ./calendar { Months }
import ./counting { Count, Entry }
import ./history { Driver }
import ./policy { Policy }

// `count` is the one that reached the limit. The ban uses up all of its entries.
pub data Ban { starts: Date, months: Months, count: Count }

// Returns the first day on which the driver may be reinstated, or none if it's after the year 9999.
pub fn Ban.ends(self) -> Date? { calendar.period_end(@starts, @months) }

// Returns the bans that have started by `today`, oldest first.
pub fn imposed(rules: Policy, driver: Driver, today: Date) -> List<Ban> {
  var bans = List<Ban>()
  for day in decision_days(driver, today) {
    // Several convictions on one day can hold enough points for more than one ban.
    loop {
      count =
        first_breach(rules, driver.licensed, unused_entries(rules, driver, bans, day)) else break
      bans.push(Ban { starts: day, months: rules.ban_length(recent_bans(rules, bans, day)), count })
    }
  }

  bans
}

// Returns the count that calls for a further ban on `day`, if there is one.
pub fn due(rules: Policy, driver: Driver, bans: [Ban], day: Date) -> Count? {
  first_breach(rules, driver.licensed, unused_entries(rules, driver, bans, day))
}

// Returns the entries as they're known on `day`, without those that `bans` have used up.
pub fn unused_entries(rules: Policy, driver: Driver, bans: [Ban], day: Date) -> List<Entry> {
  var used = Set<counting.Source>()
  for ban in bans {
    for entry in ban.count.entries { used.add(entry.source) }
  }

  counting.entries(rules, driver, day).filter(entry => not used.has(entry.source))
}

// Returns the days up to `today` on which the driver was convicted, in order.
fn decision_days(driver: Driver, today: Date) -> List<Date> {
  var days = Set<Date>()
  for occasion in driver.occasions {
    for offense in occasion.offenses {
      if offense.convicted is some(day) and day <= today { days.add(day) }
    }
  }

  days.keys().sorted()
}

// Returns the count at the earliest offense that reached a limit. If it reached the limits of
// several windows, the longest is chosen, so that all the points behind the ban are used up.
fn first_breach(rules: Policy, licensed: Date, record: [Entry]) -> Count? {
  for entry in record {
    if entry.source is :course(_) { continue }
    counts = rules.windows.map(window => counting.count(rules, licensed, record, window, entry.day))
    breaches = counts.filter(count => count.reaches_limit())
    if breaches.max_by(count => count.window.months) is some(longest) { return longest }
  }

  none
}

// Counts the bans that make one on `day` a repeat.
fn recent_bans(rules: Policy, bans: [Ban], day: Date) -> Size {
  months = rules.repeat_months else return bans.size
  bans.count(ban => not calendar.has_ended(ban.starts, months, day))
}
