// What a ban gets from those that it replaces: a ceiling on its months, and their time served.
part of bans

// The ban has to be as it was shown on the day before `day`.
fn Ban.set_aside_on(self, day: Date) -> SetAside {
  claim is_set_aside_as(self, result, day)

  stopped = min(@ends() else day, day)
  SetAside {
    starts: @starts,
    decided: day,
    months: @months,
    lines: @count.entries,
    days_served: @already_served + time.days_between(@starts, stopped),
  }
}

fn with_relief(take ban: Ban, unreplaced: [SetAside]) -> Ban {
  claim has_relief(result, unreplaced)
  claim result.starts == old ban.starts and result.count == old ban.count
  claim result.months == capped(old ban.months, result.ceiling)

  replaced = unreplaced.filter(aside => ban.replaces(aside))
  ceiling = replaced.map(aside => aside.months).max()
  already_served = replaced.map(aside => aside.days_served).max() else 0
  Ban { ..ban, months: capped(ban.months, ceiling), already_served, ceiling }
}

fn capped(months: Months, ceiling: Months?) -> Months { min(months, ceiling else months) }

fn retire_replaced(edit unreplaced: List<SetAside>, added: [Ban]) {
  claim unreplaced == not_replaced_by(added, old unreplaced)

  unreplaced.retain(aside => not added.any(ban => ban.replaces(aside)))
}

// Returns whether a new ban shares an occasion with `aside`, and has only offenses from before that
// was set aside. A count's last day is that of its last offense. Whether an earlier ban has already
// replaced it isn't asked here: callers take `aside` from the ledger's `unreplaced`.
fn Ban.replaces(self, aside: SetAside) -> Bool {
  claim result == is_replacement(self, aside)

  @count.last_day < aside.decided <= @starts
    and @count.entries.any(
      line => line.source is :occasion(_) and aside.lines.any(had => had.source == line.source)
    )
}
