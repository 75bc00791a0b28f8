// The rules on how many months a ban has, and when it has been served.
part of bans

// The length of a ban that starts on `day`, after these.
spec fn length_after(rules: Policy, bans: [Ban], day: Date, ceiling: Months?) -> Int {
  usual = rules.ban_months[min(repeat_days(rules, bans, day), rules.ban_months.size - 1)]
  if ceiling is some(most) and most < usual { most } else { usual }
}

// On how many days before `day`, and within `repeat_months` of it, one of the bans started.
spec fn repeat_days(rules: Policy, bans: [Ban], day: Date) -> Int {
  claim 0 <= result <= bans.size

  last = bans.last() else return 0
  rest = bans[..bans.size - 1]
  is_first_of_its_day = rest.all(ban => ban.starts != last.starts)
  repeat_days(rules, rest, day)
    + if is_first_of_its_day and is_recent(rules, last.starts, day) { 1 } else { 0 }
}

spec fn is_recent(rules: Policy, past: Date, day: Date) -> Bool {
  past < day
    and not (rules.repeat_months is some(limit) and calendar.whole_months(past, day) >= limit)
}

pub spec fn Ban.is_served_by(self, day: Date) -> Bool {
  calendar.is_over(@starts, @months, @already_served, day)
}

pub spec fn ends_no_later(ban: Ban, other: Ban) -> Bool {
  every day: Date {
    if other.is_served_by(day) { ban.is_served_by(day) }
  }
}
