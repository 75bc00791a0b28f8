// How the time served under a ban that's set aside comes off one that replaces it.
part of bans

// The ban has to be as it was shown on the day before `day`.
fn Ban.set_aside_on(self, day: Date) -> SetAside {
  claim is_set_aside_as(self, result, day)

  stopped = min(@ends() else day, day)
  SetAside {
    starts: @starts,
    decided: day,
    months: @months,
    lines: @count.entries,
    days_served: @already_served + time.days_between(@starts, stopped),
  }
}

fn with_time_off(take ban: Ban, unreplaced: [SetAside]) -> Ban {
  claim has_time_off(result, unreplaced)
  claim result == Ban { ..old ban, already_served: result.already_served }

  figures = unreplaced.filter(former => ban.replaces(former)).map(former => former.days_served)
  Ban { ..ban, already_served: figures.max() else 0 }
}

fn retire_replaced(edit unreplaced: List<SetAside>, added: [Ban]) {
  claim unreplaced == left_by(added, old unreplaced)

  unreplaced.retain(former => not added.any(ban => ban.replaces(former)))
}

// Returns whether a new ban replaces `former`, if none has on an earlier day. A count's last day is
// that of its last offense.
fn Ban.replaces(self, former: SetAside) -> Bool {
  claim result == is_replacement(self, former)

  @count.last_day < former.decided <= @starts
    and @count.entries.any(
      line => line.source is :occasion(_) and former.lines.any(had => had.source == line.source)
    )
}

pub spec fn is_replacement(ban: Ban, former: SetAside) -> Bool {
  former.decided <= ban.starts
    and ban.count.last_day < former.decided
    and any line in ban.count.entries {
      any had in former.lines { line.source is :occasion(_) and line.source == had.source }
    }
}

// The ban has the largest figure of those that it replaces, and nothing if there are none.
pub spec fn has_time_off(ban: Ban, unreplaced: [SetAside]) -> Bool {
  every former in unreplaced {
    if is_replacement(ban, former) { former.days_served <= ban.already_served }
  }
    and (ban.already_served == 0 or any former in unreplaced {
      is_replacement(ban, former) and former.days_served == ban.already_served
    })
}

// The ban has no more months than the longest of those that it replaces.
pub spec fn is_no_longer(ban: Ban, unreplaced: [SetAside]) -> Bool {
  every former in unreplaced { not is_replacement(ban, former) }
    or any former in unreplaced { is_replacement(ban, former) and ban.months <= former.months }
}

// Each of one day's new bans draws on all of `before`. Just those that none replaces are left.
pub spec fn get_time_off(added: [Ban], before: [SetAside], after: [SetAside]) -> Bool {
  every ban in added { has_time_off(ban, before) } and after == left_by(added, before)
}

pub spec fn left_by(added: [Ban], formers: [SetAside]) -> [SetAside] {
  formers.filter(former => not any ban in added { is_replacement(ban, former) })
}

pub spec fn is_set_aside_as(ban: Ban, former: SetAside, day: Date) -> Bool {
  former.starts == ban.starts
    and former.decided == day
    and former.months == ban.months
    and former.lines == ban.count.entries
    and former.days_served == served_before(ban, day)
}

// The days from the ban's start to `day` or its end, whichever is sooner, and those that it had
// already served.
pub spec fn served_before(ban: Ban, day: Date) -> Int {
  length = max(calendar.period_days(ban.starts, ban.months) - ban.already_served, 0)
  min(time.days_between(ban.starts, day), length) + ban.already_served
}
