// What a ban gets from those that it replaces: a ceiling on its months, and their time served.
part of bans

// The ban has to be as it was shown on the day before `day`.
fn Ban.set_aside_on(self, day: Date) -> SetAside {
  claim is_set_aside_as(self, result, day)

  stopped = min(@ends() else day, day)
  SetAside {
    starts: @starts,
    decided: day,
    months: @months,
    lines: @count.entries,
    days_served: @already_served + time.days_between(@starts, stopped),
  }
}

fn with_relief(take ban: Ban, unreplaced: [SetAside]) -> Ban {
  claim has_relief(result, unreplaced)
  claim result.starts == old ban.starts and result.count == old ban.count
  claim result.months == capped(old ban.months, result.ceiling)

  replaced = unreplaced.filter(former => ban.replaces(former))
  ceiling = replaced.map(former => former.months).max()
  already_served = replaced.map(former => former.days_served).max() else 0
  Ban { ..ban, months: capped(ban.months, ceiling), already_served, ceiling }
}

fn capped(months: Months, ceiling: Months?) -> Months { min(months, ceiling else months) }

fn retire_replaced(edit unreplaced: List<SetAside>, added: [Ban]) {
  claim unreplaced == left_by(added, old unreplaced)

  unreplaced.retain(former => not added.any(ban => ban.replaces(former)))
}

// Returns whether a new ban replaces `former`, if none has on an earlier day. A count's last day is
// that of its last offense.
fn Ban.replaces(self, former: SetAside) -> Bool {
  claim result == is_replacement(self, former)

  @count.last_day < former.decided <= @starts
    and @count.entries.any(
      line => line.source is :occasion(_) and former.lines.any(had => had.source == line.source)
    )
}

pub spec fn is_replacement(ban: Ban, former: SetAside) -> Bool {
  former.decided <= ban.starts
    and ban.count.last_day < former.decided
    and any line in ban.count.entries {
      any had in former.lines { line.source is :occasion(_) and line.source == had.source }
    }
}

// The ban has the largest figure of those that it replaces, and nothing if there are none.
pub spec fn has_time_off(ban: Ban, unreplaced: [SetAside]) -> Bool {
  every former in unreplaced {
    if is_replacement(ban, former) { former.days_served <= ban.already_served }
  }
    and (ban.already_served == 0 or any former in unreplaced {
      is_replacement(ban, former) and former.days_served == ban.already_served
    })
}

// Its ceiling is the most months of any that it replaces, and it has none if there are none.
pub spec fn has_ceiling(ban: Ban, unreplaced: [SetAside]) -> Bool {
  ceiling = ban.ceiling else return every former in unreplaced { not is_replacement(ban, former) }
  every former in unreplaced {
    if is_replacement(ban, former) { former.months <= ceiling }
  } and any former in unreplaced { is_replacement(ban, former) and former.months == ceiling }
}

pub spec fn has_relief(ban: Ban, unreplaced: [SetAside]) -> Bool {
  has_time_off(ban, unreplaced) and has_ceiling(ban, unreplaced)
}

// The ban has no more months than the longest of those that it replaces.
pub spec fn is_no_longer(ban: Ban, unreplaced: [SetAside]) -> Bool {
  every former in unreplaced { not is_replacement(ban, former) }
    or any former in unreplaced { is_replacement(ban, former) and ban.months <= former.months }
}

// Each of one day's new bans draws on all of `before`. Just those that none replaces are left.
pub spec fn take_over(added: [Ban], before: [SetAside], after: [SetAside]) -> Bool {
  every ban in added { has_relief(ban, before) } and after == left_by(added, before)
}

pub spec fn left_by(added: [Ban], formers: [SetAside]) -> [SetAside] {
  formers.filter(former => not any ban in added { is_replacement(ban, former) })
}

pub spec fn is_set_aside_as(ban: Ban, former: SetAside, day: Date) -> Bool {
  former.starts == ban.starts
    and former.decided == day
    and former.months == ban.months
    and former.lines == ban.count.entries
    and former.days_served == served_before(ban, day)
}

// The days from the ban's start to `day` or its end, whichever is sooner, and those that it had
// already served.
pub spec fn served_before(ban: Ban, day: Date) -> Int {
  length = max(calendar.period_days(ban.starts, ban.months) - ban.already_served, 0)
  min(time.days_between(ban.starts, day), length) + ban.already_served
}
