// The rules on a window's margin and its upcoming expirations.
part of standing

// How many points a window is short of its limit.
pub spec fn room(rules: Policy, licensed: Date, record: [Entry], window: Window, day: Date) -> Int {
  rules.limit(window, licensed, day) - counting.total(record, window.months, day)
}

pub spec fn expired_by(upcoming: [Expiration], day: Date) -> Int {
  upcoming.sum(expiration => if expiration.day <= day { expiration.points } else { 0 })
}

// Each takes off some points, on a later day than the one before it.
pub spec fn are_upcoming(upcoming: [Expiration], today: Date) -> Bool {
  every at, expiration in upcoming {
    expiration.points > 0
      and today < expiration.day
      and every earlier in upcoming[..at] { earlier.day < expiration.day }
  }
}
