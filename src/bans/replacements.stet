// What a ban gets from those that it replaces: a ceiling on its months, and their time served.
part of bans

// The ban has to be as it was shown on the day before `day`.
fn Ban.set_aside_on(self, day: Date) -> SetAside {
  claim is_set_aside_as(self, result, day)

  stopped = min(@ends() else day, day)
  SetAside {
    starts: @starts,
    decided: day,
    months: @months,
    lines: @count.entries,
    days_served: @already_served + time.days_between(@starts, stopped),
  }
}

// Returns the ban that `count` brings on `starts`, with its relief from any that it replaces.
fn new_ban(
  rules: Policy,
  earlier: [Ban],
  unreplaced: [SetAside],
  take count: Count,
  starts: Date,
) -> Ban {
  claim has_relief(result, unreplaced)
  claim result.starts == starts and result.count == old count
  claim result.months == length_after(rules, earlier, starts, result.ceiling)

  replaced = unreplaced.filter(aside => aside.is_replaced_by(count, starts))
  ceiling = replaced.map(aside => aside.months).max()
  already_served = replaced.map(aside => aside.days_served).max() else 0
  Ban {
    starts,
    months: ban_months(rules, earlier, starts, ceiling),
    count,
    already_served,
    ceiling,
  }
}

fn retire_replaced(edit unreplaced: List<SetAside>, added: [Ban]) {
  claim unreplaced == not_replaced_by(added, old unreplaced)

  unreplaced.retain(aside => not added.any(ban => aside.is_replaced_by(ban.count, ban.starts)))
}

// Returns whether a ban for `count` shares an occasion with this one, and has only offenses from
// before this one was set aside. Whether another has already replaced it isn't asked here, so
// callers go through the ledger's `unreplaced`.
fn SetAside.is_replaced_by(self, count: Count, starts: Date) -> Bool {
  claim every ban: Ban {
    if ban.count == count and ban.starts == starts { result == is_replacement(ban, self) }
  }

  // A count's last day is that of its last offense.
  count.last_day < @decided <= starts
    and count.entries.any(
      line => line.source is :occasion(_) and @lines.any(had => had.source == line.source)
    )
}
