// How the time served under a ban that's set aside comes off one that replaces it.
part of bans

// The ban has to be as it was shown on the day before `day`.
fn Ban.set_aside_on(self, day: Date) -> SetAside {
  claim is_set_aside_as(self, result, day)

  stopped = min(@ends() else day, day)
  SetAside {
    starts: @starts,
    decided: day,
    lines: @count.entries,
    days_served: @already_served + time.days_between(@starts, stopped),
  }
}

// Returns the days that come off a ban for `count` that starts on `day`.
fn time_off(unreplaced: [SetAside], day: Date, count: Count) -> Size {
  replaced = unreplaced.filter(former => replaces(day, count, former))
  replaced.map(former => former.days_served).max() else 0
}

// Returns whether a ban for `count` that starts on `day` replaces `former`, if none has before.
// A count's last day is that of its last offense.
fn replaces(day: Date, count: Count, former: SetAside) -> Bool {
  count.last_day < former.decided <= day
    and count.entries.any(
      line => line.source is :occasion(_) and former.lines.any(had => had.source == line.source)
    )
}

pub spec fn is_set_aside_as(ban: Ban, former: SetAside, day: Date) -> Bool {
  former.starts == ban.starts
    and former.decided == day
    and former.lines == ban.count.entries
    and former.days_served == served_before(ban, day)
}

// The days from the ban's start to `day` or its end, whichever is sooner, and those that it had
// already served.
pub spec fn served_before(ban: Ban, day: Date) -> Int {
  length = max(calendar.period_days(ban.starts, ban.months) - ban.already_served, 0)
  min(time.days_between(ban.starts, day), length) + ban.already_served
}
