// Puts drivers' standings into words.
import time { Date }
import unicode
import ./history { Driver }
import ./license { License }
import ./policy { Policy }
import ./standing { Standing }

// A table of all the drivers. Those who can't drive come first, and then those nearest to a ban.
pub fn fleet(rules: Policy, drivers: [Driver], today: Date) -> Text {
  assessed = drivers
    .map(driver => (driver.name, standing.assess(rules, driver, today)))
    .sorted_by(((_, found)) => (found.license is :valid, found.points_to_ban))
  licensed = assessed.count(((_, found)) => found.license is :valid)

  var rows: List<List<Text>> = [
    ["Driver", "License", "Points", "To ban", "One ticket away", "Pending", "Next expiration"],
  ]
  for (name, found) in assessed { rows.push(fleet_row(name, found)) }

  "Licensed on {today}: {licensed} of {drivers.size}\n\n"
    + unicode.format_table(rows, [:left, :left, :right, :right])
}

fn fleet_row(name: Str, found: Standing) -> List<Text> {
  [
    name,
    describe_license(found.license),
    "{found.live().count.points}",
    "{found.points_to_ban}",
    describe_risk(found),
    describe_pending(found),
    found.live().expirations.first().map(next => "{next.points} on {next.day}") else "-",
  ]
}

fn describe_license(state: License) -> Text {
  match state {
    :valid => "licensed"
    :not_yet_issued => "not yet licensed"
    :banned(ends) => "banned until {describe_end(ends)}"
    :awaiting_reinstatement(since) => "not reinstated since {since}"
  }
}

fn describe_end(ends: Date?) -> Text { ends.map(day => "{day}") else "after 9999" }

fn describe_risk(found: Standing) -> Text {
  found.lightest_ban_ticket.map(points => "yes, {points}+ points") else "no"
}

fn describe_pending(found: Standing) -> Text {
  if found.pending.is_empty() { return "-" }
  if found.pending_would_ban { "{found.pending.size}, would ban" } else { "{found.pending.size}" }
}
