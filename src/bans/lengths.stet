// How many months a ban has.
part of bans

// Returns the months of a ban that comes after `earlier`, whether it's new or being recounted.
fn ban_months(rules: Policy, earlier: [Ban], starts: Date, ceiling: Months?) -> Months {
  claim result == length_after(rules, earlier, starts, ceiling)

  usual = rules.ban_length(recent_ban_days(rules, earlier, starts))
  min(usual, ceiling else usual)
}

// Counts the days whose bans make one on `day` a repeat.
fn recent_ban_days(rules: Policy, bans: [Ban], day: Date) -> Size {
  claim result == repeat_days(rules, bans, day)

  var days = Set<Date>()
  for at, ban in bans {
    invariant days.size == repeat_days(rules, bans[..at], day)
    invariant every past: Date {
      days.has(past)
        == (is_recent(rules, past, day) and bans[..at].any(earlier => earlier.starts == past))
    }

    has_lapsed = rules.repeat_months is some(months) and calendar.has_ended(ban.starts, months, day)
    if ban.starts < day and not has_lapsed { days.add(ban.starts) }
  }

  days.size
}
