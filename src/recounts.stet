// What a reversal does to the bans that have already started.
part of bans

// Recounts each ban, oldest first. `worst` has each occasion's worst conviction that still stands.
fn recounted(
  rules: Policy,
  licensed: Date,
  worst: [Points],
  take before: Ledger,
  day: Date,
) -> Ledger {
  var bans = List<Ban>(), set_aside = List<SetAside>(), used = Map<Source, Int>()
  for ban in before.bans {
    // Counting again cuts each course to the total before it, and drops the empty lines.
    lines = cut_lines(ban.count.entries, worst, used)
    count = counting.count(rules, licensed, lines, ban.count.window, ban.count.last_day)
    if count.reaches_limit() {
      months = rules.ban_length(recent_ban_days(rules, bans, ban.starts))
      use_up(edit used, count.entries)
      bans.push(Ban { starts: ban.starts, months, count })
    } else {
      set_aside.push(SetAside { starts: ban.starts, decided: day })
    }
  }

  Ledger { bans, set_aside: before.set_aside + set_aside }
}

// Cuts each occasion's line to what the earlier bans have left of its worst conviction.
fn cut_lines(lines: [Entry], worst: [Points], used: Map<Source, Int>) -> List<Entry> {
  lines.map(line => {
    :occasion(at) = line.source else return line
    left = worst[at] - (used.get(line.source) else 0)
    Entry { ..line, points: Points(min(left, line.points)) }
  })
}
