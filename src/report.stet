// Puts drivers' standings into words.
import printf
import time { Date }
import unicode
import ./bans { Ban, Tally }
import ./counting { Entry }
import ./history { Driver }
import ./license { License }
import ./policy { Policy }
import ./standing { Balance, Standing }

// A table of all the drivers. Those who can't drive come first, and then those nearest to a ban.
pub fn fleet(rules: Policy, drivers: [Driver], today: Date) -> Text {
  assessed = drivers
    .map(driver => (driver.name, standing.assess(rules, driver, today)))
    .sorted_by(((name, found)) => (found.license is :valid, found.points_to_ban, name[..]))
  licensed = assessed.count(((_, found)) => found.license is :valid)

  var rows: List<List<Text>> = [
    ["Driver", "License", "Points", "To ban", "One ticket away", "Pending", "Next expiration"],
  ]
  for (name, found) in assessed { rows.push(fleet_row(name, found)) }

  "Licensed on {today}: {licensed} of {drivers.size}\n\n"
    + unicode.format_table(rows, [:left, :left, :right, :right])
}

fn fleet_row(name: Str, found: Standing) -> List<Text> {
  [
    name,
    describe_license(found.license),
    "{found.live().count.points}",
    "{found.points_to_ban}",
    describe_risk(found),
    describe_pending(found),
    found.live().expirations.first().map(next => "{next.points} on {next.day}") else "-",
  ]
}

// One driver in full: what's live, when it expires, and what each ban was for.
pub fn statement(rules: Policy, driver: Driver, today: Date) -> Text {
  found = standing.assess(rules, driver, today)
  var lines: List<Text> = [
    "{driver.name} on {today}: {describe_license(found.license)}",
    "Points to a ban: {found.points_to_ban}. One ticket away: {describe_risk(found)}.",
  ]
  for day in found.premature_reinstatements {
    lines.push("The reinstatement on {day} fell during a ban, and has no effect.")
  }

  for balance in found.balances { lines += balance_section(driver, balance, found.bans, today) }
  lines += pending_section(found)
  lines += closed_section(found)
  for at, ban in found.bans { lines += ban_section(driver, ban, found.bans[..at], today) }
  lines += set_aside_section(found)

  // Names, tickets and codes come from the files.
  lines.map(line => "{printf.replace_control_chars(line)}\n").join("")
}

fn balance_section(driver: Driver, balance: Balance, started: [Ban], today: Date) -> List<Text> {
  count = balance.count
  var lines: List<Text> = [
    "",
    "Live points in {describe_months(count.window.months)}: {count.points}, limit {count.limit}",
  ]
  lines += entry_lines(driver, count.entries, started, today, today)
  if not balance.expirations.is_empty() { lines.push("Upcoming expirations") }
  lines + balance.expirations.map(next => "  {next.day}  -{next.points}")
}

fn pending_section(found: Standing) -> List<Text> {
  if found.pending.is_empty() { return [] }
  warning = if found.pending_would_ban {
    ", which would bring a ban if convicted"
  } else if found.pending_would_leave_one_ticket_away {
    ", which would leave the driver one ticket away if convicted"
  } else {
    ""
  }

  var lines: List<Text> = ["", "Pending cases{warning}"]
  for pending in found.pending {
    offense = pending.offense
    worth = Int(offense.points).with_noun("point", "points")
    lines.push("  {pending.day}  {offense.ticket} {offense.code}, {worth}")
  }

  lines
}

fn closed_section(found: Standing) -> List<Text> {
  if found.closed.is_empty() { return [] }
  heading: List<Text> = ["", "Closed cases"]
  heading + found.closed.map(
    ended => "  {ended.day}  {ended.ticket} {ended.code}, {ended.outcome.name} on {ended.decided}"
  )
}

fn ban_section(driver: Driver, ban: Ban, earlier: [Ban], today: Date) -> List<Text> {
  count = ban.count
  heading: List<Text> = [
    "",
    "Banned from {ban.starts} until {describe_end(ban.ends())} ({describe_length(ban)})",
    "Points used in {describe_months(count.window.months)}: {count.points}, limit {count.limit}",
  ]
  heading + entry_lines(driver, count.entries, earlier, ban.starts, today)
}

fn set_aside_section(found: Standing) -> List<Text> {
  if found.set_aside.is_empty() { return [] }
  heading: List<Text> = ["", "Bans set aside"]
  heading + found.set_aside.map(aside => "  from {aside.starts}, set aside on {aside.decided}")
}

// A count has one day's occasions in the order that they were entered, which mustn't show. So
// they're listed by ticket, after any course.
fn entry_lines(
  driver: Driver,
  entries: [Entry],
  earlier: [Ban],
  counted_on: Date,
  today: Date,
) -> List<Text> {
  used = bans.used_by_source(earlier)
  entries
    .map(entry => (entry, describe_occasion(driver, entry, used, counted_on, today)))
    .sorted_by(((entry, names)) => (entry.day, names[..], entry.points))
    .map(((entry, names)) => match entry.source {
      :course(_) => "  {entry.day}  course, {entry.points} off"
      :occasion(_) => "  {entry.day}  +{entry.points}  {names}"
    })
}

// Names an occasion's convictions that stood on `counted_on`, or those that stand today if one of
// them has since been reversed, and says what earlier bans took from it. A course has no such
// words.
fn describe_occasion(
  driver: Driver,
  entry: Entry,
  used: Tally,
  counted_on: Date,
  today: Date,
) -> Text {
  :occasion(at) = entry.source else return ""
  offenses = driver.occasions[at].offenses
  has_lost_one =
    offenses.any(offense => offense.stands_on(counted_on) and offense.is_reversed_by(today))
  convicted =
    offenses.filter(offense => offense.stands_on(if has_lost_one { today } else { counted_on }))
  names =
    convicted.map(offense => "{offense.ticket} {offense.convicted_code()}").sorted().join(", ")
  taken = used.of(entry.source)
  if taken > 0 { "{names} ({taken} already used)" } else { names }
}

fn describe_months(months: Int) -> Text { months.with_noun("month", "months") }

fn describe_length(ban: Ban) -> Text {
  months = describe_months(ban.months)
  if ban.already_served == 0 { return months }
  "{months}, {ban.already_served.with_noun("day", "days")} already served"
}

fn describe_license(state: License) -> Text {
  match state {
    :valid => "licensed"
    :not_yet_issued => "not yet licensed"
    :banned(ends) => "banned until {describe_end(ends)}"
    :awaiting_reinstatement(since) => "not reinstated since {since}"
  }
}

fn describe_end(ends: Date?) -> Text { ends.map(day => "{day}") else "after 9999" }

fn describe_risk(found: Standing) -> Text {
  found.lightest_ban_ticket.map(points => "yes, {points}+ points") else "no"
}

fn describe_pending(found: Standing) -> Text {
  if found.pending.is_empty() { return "-" }
  cases = found.pending.size
  if found.pending_would_ban { return "{cases}, would ban" }
  if found.pending_would_leave_one_ticket_away {
    "{cases}, then one ticket away"
  } else {
    "{cases}"
  }
}
