// Bans that start on one day never lengthen each other.
part of bans

pub proof fn bans_of_one_day_never_lengthen_each_other(rules: Policy, driver: Driver, today: Date) {
  require imposed(rules, driver, today) returns _

  spec started = imposed(rules, driver, today).bans

  // Each is as long as the first of its day, which had none of the others before it.
  claim every later in 0..started.size {
    every first in 0..later {
      if started[first].starts == started[later].starts {
        started[first].months == started[later].months
      }
    }
  } by {
    // All the bans between the two started on that day too.
    if started[first].starts == started[later].starts {
      its_own_day_is_ignored(rules, started, first, later, started[later].starts)
    }
  }

  // So someone who was never banned before serves just the length of a first ban.
  claim every at, ban in started {
    if ban.starts == started[0].starts { ban.months == rules.ban_months[0] }
  } by {
    if ban.starts == started[0].starts { its_own_day_is_ignored(rules, started, 0, at, ban.starts) }
  }
}

proof fn its_own_day_is_ignored(rules: Policy, bans: [Ban], from: Int, to: Int, day: Date) {
  require 0 <= from <= to <= bans.size, every at in from..to { day <= bans[at].starts }

  claim repeat_days(rules, bans[..to], day) == repeat_days(rules, bans[..from], day)

  decreases to

  if from < to { its_own_day_is_ignored(rules, bans, from, to - 1, day) }
}
