import ./helpers { date, dismissed, occasion, sample_policy, standing_on, ticket, veteran }
import ./history { Charge }
import ./policy { Window }

fn upcoming(balance: Balance) -> List<Text> {
  balance.expirations.map(expiration => "{expiration.day}: {expiration.points}")
}

test "a driver is one ticket from a ban if the schedule has one that's heavy enough" {
  driver = veteran([ticket("2020-01-01", 6, "2020-02-01"), ticket("2020-03-01", 4, "2020-04-01")])
  expect standing_on(driver, "2020-01-31").lightest_ban_ticket is none
  expect standing_on(driver, "2020-02-01").lightest_ban_ticket == 6
  expect standing_on(driver, "2020-04-01").lightest_ban_ticket == 3
  expect standing_on(driver, "2020-04-01").points_to_ban == 2
}

test "a new driver's margin grows when the period ends" {
  driver = veteran([ticket("2001-01-01", 3, "2001-02-01")])
  expect standing_on(driver, "2001-12-31").points_to_ban == 3
  expect standing_on(driver, "2002-01-01").points_to_ban == 9
}

test "points that a ban used are no longer live, and the later ones are" {
  driver = veteran([1, 2, 3].map(month => ticket("2020-0{month}-01", 6, "2020-09-01")))
  standing = standing_on(driver, "2020-09-01")
  expect standing.live().count.points == 6
  expect upcoming(standing.live()) == ["2023-03-01: 6"]
}

test "expirations join those of one day, and leave out what a course took off" {
  driver = veteran(
    [
      ticket("2020-01-01", 3, "2020-06-01"),
      ticket("2020-01-01", 2, "2020-06-01"),
      ticket("2020-02-01", 2, "2020-06-01"),
      ticket("2020-05-01", 6, "2020-06-01"),
    ],
    ["2020-03-01", "2021-01-01"],
  )
  expect upcoming(standing_on(driver, "2020-06-01").live()) == ["2023-01-01: 4", "2023-05-01: 6"]
}

test "the tightest window sets the margin, and the longest has the live points" {
  rules = Policy {
    ..sample_policy(),
    windows: [
      Window { months: 12, limit: 4, new_driver_limit: 4 },
      Window { months: 36, limit: 8, new_driver_limit: 8 },
    ],
  }

  driver = veteran([ticket("2020-01-01", 2, "2020-01-01"), ticket("2022-01-01", 3, "2022-01-01")])
  standing = assess(rules, driver, date("2022-02-01"))
  expect standing.live().count.points == 5 and standing.points_to_ban == 1
  expect upcoming(standing.balances[1]) == ["2023-01-01: 3"]
}

test "a pending case can threaten a ban even when no points are live" {
  driver = veteran([ticket("2020-01-01", 6, "2020-02-01"), ticket("2020-03-01", 6, "")])
  expect standing_on(driver, "2020-02-29").pending.is_empty()
  expect not standing_on(driver, "2020-02-29").pending_would_ban

  late = standing_on(driver, "2024-01-01")
  expect late.live().count.points == 0 and late.pending.size == 1 and late.pending_would_ban
}

test "a pending case is no threat if its occasion already counts for as much" {
  standing =
    standing_on(veteran([occasion("2020-01-01", [(6, "2020-02-01"), (6, "")])]), "2020-03-01")
  expect standing.pending.size == 1 and not standing.pending_would_ban
}

test "a pending case doesn't give away a conviction that comes later" {
  convicted = veteran([ticket("2020-01-01", 6, "2020-09-01")])
  undecided = veteran([ticket("2020-01-01", 6, "")])
  expect standing_on(convicted, "2020-03-01") == standing_on(undecided, "2020-03-01")
}

test "a ban in a short window doesn't bring back older points that a course took off" {
  rules = Policy {
    ..sample_policy(),
    windows: [
      Window { months: 12, limit: 4, new_driver_limit: 4 },
      Window { months: 60, limit: 8, new_driver_limit: 8 },
    ],
    course_points: 4,
  }

  offenses: List<(Str, Points)> = [
    ("2022-01-01", 3),
    ("2023-01-01", 3),
    ("2024-01-01", 1),
    ("2024-03-01", 4),
    ("2025-06-01", 2),
  ]
  driver = veteran(offenses.map(((day, points)) => ticket(day, points, day)), ["2024-02-01"])
  expect assess(rules, driver, date("2024-02-01")).live().count.points == 3

  // The ban is for the 4 points that came after the course, which leaves the same 3.
  banned = assess(rules, driver, date("2024-03-01"))
  expect banned.bans.map(ban => ban.count.points) == [4]
  expect banned.live().count.points == 3

  later = assess(rules, driver, date("2025-06-01"))
  expect later.bans == banned.bans and later.live().count.points == 5
}

// A ban on 2020-04-01 uses 3 points from the stop, whose worse charge is convicted on `worse`.
fn banned_with_a_worse_charge(points: Points, worse: Str, courses: [Str] = []) -> Driver {
  stop = occasion("2020-03-01", [(3, "2020-04-01"), (points, worse)])
  veteran([ticket("2020-01-01", 9, "2020-02-01"), stop], courses)
}

test "what a worse conviction adds is live from its day, and expires with its occasion" {
  driver = banned_with_a_worse_charge(12, "2021-01-01")
  before = standing_on(driver, "2020-12-31")
  after = standing_on(driver, "2021-01-01")
  expect before.live().count.points == 0 and after.live().count.points == 9
  expect upcoming(after.live()) == ["2023-03-01: 9"]
  expect after.bans.size == 1 and after.bans == before.bans
}

test "a course between an occasion and its worse conviction takes points off what that adds" {
  driver = banned_with_a_worse_charge(12, "2021-01-01", ["2020-06-01"])
  expect standing_on(driver, "2021-01-01").live().count.points == 6
}

test "a pending worse charge threatens a ban with just the points that no ban has used" {
  expect not standing_on(banned_with_a_worse_charge(14, ""), "2021-01-01").pending_would_ban
  expect standing_on(banned_with_a_worse_charge(15, ""), "2021-01-01").pending_would_ban
}

test "a pending worse charge leaves a driver one ticket away by the points that no ban has used" {
  (points, is_warned) = each((8, false), (9, true), (14, true), (15, false))  // The last would ban.
  standing =
    standing_on(banned_with_a_worse_charge(Points(points), ""), each("2020-04-01", "2021-01-01"))
  expect standing.pending_would_leave_one_ticket_away == is_warned
  expect standing.points_to_ban == 12 and standing.lightest_ban_ticket is none
}

test "being one ticket away brings no warning about pending cases until there is one" {
  driver = veteran([ticket("2020-01-01", 6, "2020-02-01"), ticket("2020-03-01", 0, "")])
  expect not standing_on(driver, "2020-02-29").pending_would_leave_one_ticket_away
  expect standing_on(driver, "2020-03-01").pending_would_leave_one_ticket_away
}

test "nobody is left one ticket away by a schedule that has none" {
  rules = Policy { ..sample_policy(), schedule: Map() }
  driver = veteran([ticket("2020-01-01", 11, "")])
  expect not assess(rules, driver, date("2020-03-01")).pending_would_leave_one_ticket_away
}

test "a case stops being pending on the day of its dismissal, which doesn't show before" {
  open = ticket("2020-01-01", 12, "")
  driver = veteran([dismissed(open, "2020-06-01")])
  before = standing_on(driver, "2020-05-31")
  expect before.pending_would_ban and before == standing_on(veteran([open]), "2020-05-31")

  after = standing_on(driver, "2020-06-01")
  expect after.pending.is_empty() and not after.pending_would_ban
  expect after.closed.map(ended => (ended.outcome, ended.decided))
    == [(:dismissed, date("2020-06-01"))]
}

test "a dismissed case adds nothing to the warnings about another" {
  driver =
    veteran([dismissed(ticket("2020-01-01", 9, ""), "2020-06-01"), ticket("2020-02-01", 3, "")])
  standing = standing_on(driver, "2020-06-01")
  expect standing.pending.size == 1
  expect not standing.pending_would_ban and not standing.pending_would_leave_one_ticket_away
}

test "a case counts as charged until its conviction, and then as convicted" {
  points = Points(each(0, 3, 11))
  var plea = ticket("2020-01-01", 6, "2020-06-01")
  plea.offenses[0].convicted_of = Charge { code: "other", points }
  expect standing_on(veteran([plea]), "2020-05-31")
    == standing_on(veteran([ticket("2020-01-01", 6, "")]), "2020-05-31")
  expect standing_on(veteran([plea]), "2020-06-01").live().count.points == points
}
