// What a recount leaves true of the bans that stand.
part of bans

proof fn no_line_grows(driver: Driver, earlier: [Ban], lines: [Entry], day: Date) {
  spec cut = cut_lines(driver, earlier, lines, day)
  claim every line in cut {
    any was in lines { was.source == line.source and was.day == line.day }
  }

  claim counting.is_part_of(cut, lines)

  if lines.size > 0 { no_line_grows(driver, earlier, lines[..lines.size - 1], day) }
}

proof fn cut_lines_overdraw_nothing(driver: Driver, earlier: [Ban], lines: [Entry], day: Date) {
  require has_distinct_sources(lines)

  spec cut = cut_lines(driver, earlier, lines, day)
  claim has_distinct_sources(cut)
  claim every source: Source {
    if source is :occasion(at) {
      counting.points_from(cut, source)
        <= max(worst_conviction(driver, day, at) - used_points(earlier, source), 0)
    }
  }

  if lines.last() is some(last) {
    rest = lines[..lines.size - 1]
    cut_lines_overdraw_nothing(driver, earlier, rest, day)
    no_line_grows(driver, earlier, rest, day)
  }
}

// Whether the last of `before` is among those kept.
spec fn keeps_the_last(
  rules: Policy,
  driver: Driver,
  before: [Ban],
  later: [Ban],
  kept: [Ban],
  set_aside: [SetAside],
  day: Date,
) -> Bool {
  before.last() is some(ban)
    and kept.last() is some(after)
    and stands_as(rules, driver, kept[..kept.size - 1], later, ban, after, day)
    and is_recount(
      rules,
      driver,
      before[..before.size - 1],
      [ban] + later,
      kept[..kept.size - 1],
      set_aside,
      day,
    )
}

proof fn a_recount_overdraws_nothing(
  rules: Policy,
  driver: Driver,
  before: [Ban],
  later: [Ban],
  kept: [Ban],
  set_aside: [SetAside],
  day: Date,
  source: Source,
) {
  require is_recount(rules, driver, before, later, kept, set_aside, day)
  require every ban in before { has_distinct_sources(ban.count.entries) }

  claim used_points(kept, source) <= used_points(before, source)
  claim if source is :occasion(at) {
    used_points(kept, source) <= worst_conviction(driver, day, at)
  }

  if before.last() is some(ban) {
    older = before[..before.size - 1]
    uncut = [ban] + later
    if keeps_the_last(rules, driver, before, later, kept, set_aside, day) {
      earlier = kept[..kept.size - 1]
      a_recount_overdraws_nothing(rules, driver, older, uncut, earlier, set_aside, day, source)
      no_line_grows(driver, earlier, ban.count.entries, day)
      cut_lines_overdraw_nothing(driver, earlier, ban.count.entries, day)
    } else {
      a_recount_overdraws_nothing(
        rules,
        driver,
        older,
        uncut,
        kept,
        set_aside[..set_aside.size - 1],
        day,
        source,
      )
    }
  }
}

proof fn a_ban_that_stands_is_founded(
  rules: Policy,
  driver: Driver,
  earlier: [Ban],
  later: [Ban],
  ban: Ban,
  after: Ban,
  day: Date,
) {
  require stands_as(rules, driver, earlier, later, ban, after, day),
    is_founded(rules, driver, ban.count)

  claim is_founded(rules, driver, after.count)

  no_line_grows(driver, earlier, ban.count.entries, day)
  cut_lines_overdraw_nothing(driver, earlier, ban.count.entries, day)
}

proof fn a_recount_invents_no_ban(
  rules: Policy,
  driver: Driver,
  before: [Ban],
  later: [Ban],
  kept: [Ban],
  set_aside: [SetAside],
  day: Date,
) {
  require is_recount(rules, driver, before, later, kept, set_aside, day)

  claim kept.size + set_aside.size == before.size
  claim every after in kept {
    any ban in before { is_same_ban(ban, after) }
  }

  if before.last() is some(ban) {
    older = before[..before.size - 1]
    uncut = [ban] + later
    if keeps_the_last(rules, driver, before, later, kept, set_aside, day) {
      a_recount_invents_no_ban(rules, driver, older, uncut, kept[..kept.size - 1], set_aside, day)
    } else {
      a_recount_invents_no_ban(
        rules,
        driver,
        older,
        uncut,
        kept,
        set_aside[..set_aside.size - 1],
        day,
      )
    }
  }
}

proof fn only_old_bans_are_set_aside(
  rules: Policy,
  driver: Driver,
  before: [Ban],
  later: [Ban],
  kept: [Ban],
  set_aside: [SetAside],
  day: Date,
) {
  require is_recount(rules, driver, before, later, kept, set_aside, day)

  claim every aside in set_aside {
    any ban in before { is_set_aside_as(ban, aside, day) }
  }

  if before.last() is some(ban) {
    older = before[..before.size - 1]
    uncut = [ban] + later
    if keeps_the_last(rules, driver, before, later, kept, set_aside, day) {
      only_old_bans_are_set_aside(
        rules,
        driver,
        older,
        uncut,
        kept[..kept.size - 1],
        set_aside,
        day,
      )
    } else {
      only_old_bans_are_set_aside(
        rules,
        driver,
        older,
        uncut,
        kept,
        set_aside[..set_aside.size - 1],
        day,
      )
    }
  }
}

proof fn a_recount_keeps_bans_sound(
  rules: Policy,
  driver: Driver,
  before: [Ban],
  later: [Ban],
  kept: [Ban],
  set_aside: [SetAside],
  day: Date,
) {
  require is_recount(rules, driver, before, later, kept, set_aside, day),
    are_sound(rules, driver, before)

  claim are_sound(rules, driver, kept)

  if before.last() is some(ban) {
    older = before[..before.size - 1]
    uncut = [ban] + later
    if keeps_the_last(rules, driver, before, later, kept, set_aside, day) {
      earlier = kept[..kept.size - 1]
      a_recount_keeps_bans_sound(rules, driver, older, uncut, earlier, set_aside, day)
      a_recount_invents_no_ban(rules, driver, older, uncut, earlier, set_aside, day)
      a_ban_that_stands_is_founded(rules, driver, earlier, later, ban, kept[kept.size - 1], day)
    } else {
      a_recount_keeps_bans_sound(
        rules,
        driver,
        older,
        uncut,
        kept,
        set_aside[..set_aside.size - 1],
        day,
      )
    }
  }
}
