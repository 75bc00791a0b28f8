// How the bans of one day compare with those of a later one, whatever is decided in between.
part of bans

pub proof fn a_reversal_never_lengthens_a_ban_or_moves_its_start(
  rules: Policy,
  driver: Driver,
  day: Date,
  later: Date,
) {
  require day <= later
  require imposed(rules, driver, day) returns _, imposed(rules, driver, later) returns _

  spec before = imposed(rules, driver, day)
  spec after = imposed(rules, driver, later)
  claim descends_from(before, after, day)
  claim every i, was in before.bans {
    every j, ban in after.bans {
      if ban.starts == was.starts and ban.ceiling == was.ceiling { ban.months <= was.months }
    }
  } by {
    if ban.starts == was.starts {
      fewer_bans_are_no_longer(rules, before.bans, after.bans, i, j)
    }
  }

  // It keeps its time off too, so it never ends later.
  claim every i, was in before.bans {
    every j, ban in after.bans {
      if is_same_ban(was, ban) { ends_no_later(ban, was) }
    }
  } by {
    if is_same_ban(was, ban) {
      fewer_bans_are_no_longer(rules, before.bans, after.bans, i, j)
      calendar.more_months_are_no_fewer_days(ban.starts, ban.months, was.months)
    }
  }

  first = decision_days(driver, day)
  days = decision_days(driver, later)
  earlier_days_come_first(driver, driver, first, days, day, later)
  a_replay_descends(rules, driver, days, first.size, before, after, day)
}

// The bans on a day with a decision are those of its eve, recounted if there's a reversal, and
// then those that fall due. `eve` is any earlier day since the last decision.
pub proof fn each_day_follows_from_its_eve(rules: Policy, driver: Driver, eve: Date, day: Date) {
  require eve < day,
    every between: Date {
      if eve < between < day { not is_decision_day(driver, between) }
    }

  require imposed(rules, driver, eve) returns _, imposed(rules, driver, day) returns _

  spec before = imposed(rules, driver, eve)
  spec after = imposed(rules, driver, day)
  claim if is_decision_day(driver, day) {
    is_next(rules, driver, before, after, day)
  } else {
    after == before
  }

  first = decision_days(driver, eve)
  days = decision_days(driver, day)
  earlier_days_come_first(driver, driver, first, days, eve, day)
  prove every at in first.size..days.size { days[at] == day }
}

proof fn a_replay_descends(
  rules: Policy,
  driver: Driver,
  days: [Date],
  from: Int,
  first: Ledger,
  after: Ledger,
  day: Date,
) {
  require 0 <= from <= days.size, every at in from..days.size { day < days[at] }
  require replayed(rules, driver, days[..from]) == first, replayed(rules, driver, days) == after

  claim descends_from(first, after, day)

  if from < days.size and replayed(rules, driver, days[..days.size - 1]) is some(before) {
    last = days[days.size - 1]
    a_replay_descends(rules, driver, days[..days.size - 1], from, first, before, day)
    a_day_invents_no_older_ban(rules, driver, before, after, last)
    a_day_mislays_no_ban(rules, driver, before, after, last)
  }
}

proof fn a_day_mislays_no_ban(
  rules: Policy,
  driver: Driver,
  before: Ledger,
  after: Ledger,
  day: Date,
) {
  require is_next(rules, driver, before, after, day)

  claim every was in before.bans { is_accounted_for(was, after.bans, after.set_aside) }
  claim before.set_aside.is_prefix_of(after.set_aside)

  if driver.has_reversal_on(day) {
    kept = after.bans[..kept_count(before, after)]
    set_aside = after.set_aside[before.set_aside.size..]
    a_recount_mislays_no_ban(rules, driver, before.bans, [], kept, set_aside, day)
  }
}

proof fn a_recount_mislays_no_ban(
  rules: Policy,
  driver: Driver,
  before: [Ban],
  later: [Ban],
  kept: [Ban],
  set_aside: [SetAside],
  day: Date,
) {
  require is_recount(rules, driver, before, later, kept, set_aside, day)

  claim every was in before { is_accounted_for(was, kept, set_aside) }

  if before.last() is some(ban) {
    older = before[..before.size - 1]
    uncut = [ban] + later
    if keeps_the_last(rules, driver, before, later, kept, set_aside, day) {
      a_recount_mislays_no_ban(rules, driver, older, uncut, kept[..kept.size - 1], set_aside, day)
    } else {
      a_recount_mislays_no_ban(
        rules,
        driver,
        older,
        uncut,
        kept,
        set_aside[..set_aside.size - 1],
        day,
      )
    }
  }
}

spec fn are_oldest_first(bans: [Ban]) -> Bool {
  every at, ban in bans {
    every earlier in bans[..at] { earlier.starts <= ban.starts }
  }
}

// Each day before `day` on which one of `fewer` started is one on which one of `more` did.
spec fn start_among(fewer: [Ban], more: [Ban], day: Date) -> Bool {
  every ban in fewer {
    day <= ban.starts or any other in more { other.starts == ban.starts }
  }
}

proof fn fewer_bans_are_no_longer(rules: Policy, more: [Ban], fewer: [Ban], i: Int, j: Int) {
  require 0 <= i < more.size, 0 <= j < fewer.size, more[i].starts == fewer[j].starts
  require are_oldest_first(more), are_oldest_first(fewer), start_among(fewer, more, more[i].starts)

  claim repeat_days(rules, fewer[..j], fewer[j].starts)
    <= repeat_days(rules, more[..i], more[i].starts)

  fewer_starts_are_fewer_repeats(rules, fewer[..j], more[..i], more[i].starts)
}

proof fn fewer_starts_are_fewer_repeats(rules: Policy, fewer: [Ban], more: [Ban], day: Date) {
  require are_oldest_first(fewer), are_oldest_first(more), start_among(fewer, more, day)

  claim repeat_days(rules, fewer, day) <= repeat_days(rules, more, day)

  decreases fewer.size + more.size

  if fewer.last() is some(ours) {
    rest = fewer[..fewer.size - 1]
    if day <= ours.starts or rest.any(ban => ban.starts == ours.starts) {
      fewer_starts_are_fewer_repeats(rules, rest, more, day)
    } else if ours.starts < more[more.size - 1].starts {
      fewer_starts_are_fewer_repeats(rules, fewer, more[..more.size - 1], day)
    } else {
      fewer_starts_are_fewer_repeats(rules, rest, more[..more.size - 1], day)
      if more[..more.size - 1].any(ban => ban.starts == ours.starts) {
        fewer_starts_are_fewer_repeats(rules, fewer, more[..more.size - 1], day)
      }
    }
  }
}
