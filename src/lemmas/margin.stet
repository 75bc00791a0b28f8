// The margin means what it says: it's exactly what one more ticket needs to bring a ban.
part of standing

// If no offense reached a limit, no later day does.
proof fn a_clear_record_has_room(rules: Policy, licensed: Date, record: [Entry], today: Date) {
  require record.strictly_sorted(counting.comes_before), bans.is_clear(rules, licensed, record)

  claim every window in rules.windows { room(rules, licensed, record, window, today) >= 1 } by {
    limit = rules.limit(window, licensed, today)
    counting.totals_peak_at_offenses(record, record.size, window.months, today, limit)
  }
}

// `ticketed` is the driver with one more occasion, which happened today and has been convicted.
pub proof fn one_ticket_brings_a_ban_at_the_margin(
  rules: Policy,
  driver: Driver,
  ticketed: Driver,
  ticket: Occasion,
  today: Date,
) {
  require ticketed.licensed == driver.licensed and ticketed.courses == driver.courses
  require ticketed.occasions == driver.occasions + [ticket] and ticket.day == today
  require assess(rules, driver, today) returns _
  require bans.due(rules, ticketed, assess(rules, driver, today).bans, today) returns _

  spec found = assess(rules, driver, today)
  claim (bans.due(rules, ticketed, found.bans, today) is not none)
    == (ticket.points_on(today) >= found.points_to_ban)

  before = bans.unused_entries(rules, driver, found.bans, today)
  after = bans.unused_entries(rules, ticketed, found.bans, today)
  a_ticket_breaches_at_the_margin(rules, driver, ticketed, ticket, found.bans, today, before, after)
}

// `ticketed` is the driver with every pending case convicted, and then one more occasion today. If
// those cases bring no ban, they have a warning just when the schedule's heaviest ticket then does.
pub proof fn one_ticket_brings_a_ban_after_a_warning(
  rules: Policy,
  driver: Driver,
  ticketed: Driver,
  ticket: Occasion,
  today: Date,
) {
  require ticketed.licensed == driver.licensed and ticketed.courses == driver.courses
  require ticketed.occasions == with_pending_convicted(driver, today).occasions + [ticket]
  require ticket.day == today and rules.schedule.values().max() == ticket.points_on(today)
  require assess(rules, driver, today) returns _
  require bans.due(rules, ticketed, assess(rules, driver, today).bans, today) returns _

  spec found = assess(rules, driver, today)
  claim if not found.pending.is_empty() and not found.pending_would_ban {
    found.pending_would_leave_one_ticket_away
      == (bans.due(rules, ticketed, found.bans, today) is not none)
  }

  if not found.pending.is_empty() and not found.pending_would_ban {
    convicted = with_pending_convicted(driver, today)
    before = bans.unused_entries(rules, convicted, found.bans, today)
    after = bans.unused_entries(rules, ticketed, found.bans, today)
    a_ticket_breaches_at_the_margin(
      rules, convicted, ticketed, ticket, found.bans, today, before, after,
    )
  }
}

proof fn a_ticket_breaches_at_the_margin(
  rules: Policy,
  driver: Driver,
  ticketed: Driver,
  ticket: Occasion,
  started: [Ban],
  today: Date,
  before: [Entry],
  after: [Entry],
) {
  require ticketed.licensed == driver.licensed and ticketed.courses == driver.courses
  require ticketed.occasions == driver.occasions + [ticket] and ticket.day == today
  require bans.is_record(rules, driver, started, today, before)
  require bans.is_record(rules, ticketed, started, today, after)
  require bans.is_clear(rules, driver.licensed, before)
  require bans.used_points(started, :occasion(driver.occasions.size)) == 0

  claim bans.is_clear(rules, driver.licensed, after) == every window in rules.windows {
    ticket.points_on(today) < room(rules, driver.licensed, before, window, today)
  }

  added = Entry {
    day: today,
    source: :occasion(driver.occasions.size),
    points: ticket.points_on(today),
  }

  if added.points == 0 {
    same_members_sorted(before, after, counting.comes_before)
    a_clear_record_has_room(rules, driver.licensed, before, today)
  } else {
    // The ticket adds one entry to the record, which no earlier ban can have used.
    prove every entry: Entry { after.has(entry) == (before.has(entry) or entry == added) }
    an_entry_breaches_at_the_margin(rules, driver.licensed, before, after, added)
  }
}

proof fn an_entry_breaches_at_the_margin(
  rules: Policy,
  licensed: Date,
  before: [Entry],
  after: [Entry],
  added: Entry,
) {
  require before.strictly_sorted(counting.comes_before),
    after.strictly_sorted(counting.comes_before)
  require every entry: Entry { after.has(entry) == (before.has(entry) or entry == added) }
  require every entry in before { entry.day > added.day or counting.comes_before(entry, added) }
  require every entry in before {
    if entry.source is :occasion(_) { entry.day <= added.day }
  }

  require added.source is :occasion(_), bans.is_clear(rules, licensed, before)

  claim bans.is_clear(rules, licensed, after) == every window in rules.windows {
    added.points < room(rules, licensed, before, window, added.day)
  }

  prove after.has(added)
  prove every entry in after {
    every window in rules.windows {
      if entry.day <= added.day {
        counting.total(after, window.months, entry.day)
          == counting.total(before, window.months, entry.day)
            + if entry.day == added.day { Int(added.points) } else { 0 }
      }
    }
  } by {
    counting.an_offense_adds_its_points(before, after, added, window.months, entry.day)
  }
}
