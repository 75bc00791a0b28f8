// What a reversal does to a driver's standing. The limit is 12, and a course takes off 3.
import ./helpers { date, occasion, reversed, standing_on, ticket, veteran }
import ./history { Driver, Occasion }
import ./policy { Points }

// Describes each ban that stands, with the points of its lines, and then each that was set aside.
fn outcome(driver: Driver, day: Str = "2021-01-01") -> List<Text> {
  found = standing_on(driver, day)
  found.bans.map(
    ban => "{ban.starts}: {ban.months} months for {ban.count.entries.map(line => line.points)}"
  ) + found.set_aside.map(aside => "{aside.starts}: set aside on {aside.decided}")
}

test "a ban that falls short is set aside from that day, and its other points are live again" {
  first = ticket("2020-01-01", 6, "2020-02-01")
  second = ticket("2020-03-01", 6, "2020-09-01")
  driver = veteran([first, reversed(second, "2021-01-01")])
  expect standing_on(driver, "2020-12-31") == standing_on(veteran([first, second]), "2020-12-31")
  expect outcome(driver) == ["2020-09-01: set aside on 2021-01-01"]

  after = standing_on(driver, "2021-01-01")
  expect after.license == :valid and after.pending.is_empty()
  expect after.live().expirations.map(next => "{next.day}: {next.points}") == ["2023-01-01: 6"]
}

test "a conviction that's reversed on its own day never counts" {
  driver = veteran([reversed(ticket("2020-01-01", 12, "2021-01-01"), "2021-01-01")])
  expect standing_on(driver, "2020-12-31").pending_would_ban
  expect outcome(driver).is_empty()
}

test "a retrial keeps a ban only if it's convicted by the day of the reversal" {
  (retried, expected) = each(
    ("2020-12-31", "2020-02-01: 6 months for [12]"),
    ("2021-01-01", "2020-02-01: 6 months for [12]"),
    ("2021-01-02", "2021-01-02: 6 months for [15]; 2020-02-01: set aside on 2021-01-01"),
  )
  stop = reversed(occasion("2020-01-01", [(12, "2020-02-01"), (15, retried)]), "2021-01-01")
  expect outcome(veteran([stop]), "2021-01-02").join("; ") == expected
}

test "a pending retrial warns of a ban on the day that the old one is set aside" {
  stop = reversed(occasion("2020-01-01", [(12, "2020-02-01"), (12, "")]), "2021-01-01")
  expect standing_on(veteran([stop]), "2021-01-01").pending_would_ban
}

test "the older of two bans has the first call on an occasion" {
  stop = occasion("2020-01-01", [(30, "2020-03-01"), (12, "2020-02-01"), (25, "2020-04-01")])
  expect outcome(veteran([reversed(stop, "2021-01-01")]))
    == ["2020-02-01: 6 months for [12]", "2020-03-01: 12 months for [13]"]
}

test "no line grows to save a ban, so the freed points bring a new one" {
  driver = veteran([
    reversed(ticket("2020-01-01", 9, "2020-02-01"), "2021-01-01"),
    occasion("2020-03-01", [(3, "2020-04-01"), (12, "2020-05-01")]),
  ])
  expect outcome(driver) == ["2021-01-01: 6 months for [12]", "2020-04-01: set aside on 2021-01-01"]
}

test "a course is cut to the total before it, and the freed credit comes off a late conviction" {
  driver = veteran(
    [
      reversed(occasion("2020-01-01", [(6, "2020-01-01"), (1, "2020-01-01")]), "2021-01-01"),
      ticket("2020-01-15", 6, "2020-06-01"),
      ticket("2020-03-01", 12, "2020-03-01"),
    ],
    ["2020-02-01"],
  )
  expect outcome(driver, "2020-12-31") == ["2020-03-01: 6 months for [6, 3, 12]"]
  expect outcome(driver) == ["2020-03-01: 6 months for [1, 1, 12]"]
  expect standing_on(driver, "2020-12-31").live().count.points == 6
  expect standing_on(driver, "2021-01-01").live().count.points == 4
}

// A first ban uses up the course of 2020-02-01, and frees it on 2020-05-01.
fn with_freed_course(others: [Occasion]) -> Driver {
  first = reversed(ticket("2020-01-01", 6, "2020-03-01"), "2020-05-01")
  veteran(others + [first, ticket("2020-03-01", 12, "2020-03-01")], ["2020-02-01"])
}

test "freed credit sets a ban aside only if it takes enough off offenses before the course" {
  (day, early, late, expected) = each(
    ("2020-01-31", 6, 8, "2020-04-01: set aside on 2020-05-01"),
    ("2020-01-31", 6, 9, "2020-04-01: 12 months for [6, 9]"),
    ("2020-01-31", 1, 12, "2020-04-01: 12 months for [1, 12]"),
    ("2020-02-01", 6, 6, "2020-04-01: 12 months for [6, 6]"),
  )
  driver = with_freed_course([
    ticket(day, Points(early), "2020-04-01"),
    ticket("2020-03-05", Points(late), "2020-04-01"),
  ])
  expect outcome(driver) == ["2020-03-01: 6 months for [12]", expected]
}

test "credit that a later ban gives up isn't free until the next recount" {
  driver = with_freed_course([
    ticket("2020-01-10", 6, "2020-04-01"),
    reversed(occasion("2020-03-05", [(9, "2020-04-01"), (6, "2020-04-01")]), "2020-07-01"),
    reversed(ticket("2020-01-20", 6, "2020-06-01"), "2020-08-01"),
    reversed(ticket("2020-03-10", 9, "2020-06-01"), "2020-07-01"),
  ])
  expect outcome(driver, "2020-06-01")[1..]
    == ["2020-04-01: 12 months for [6, 9]", "2020-06-01: 24 months for [6, 3, 9]"]
  expect outcome(driver, "2020-07-01")[1..]
    == ["2020-04-01: 12 months for [6, 6]", "2020-06-01: set aside on 2020-07-01"]
  expect outcome(driver, "2020-08-01")[1..]
    == ["2020-04-01: set aside on 2020-08-01", "2020-06-01: set aside on 2020-07-01"]
}

test "a ban is recounted by its own limit, long after the driver stopped being new" {
  stop = reversed(occasion("2001-01-01", [(12, "2001-02-01"), (6, "2001-02-01")]), "2021-01-01")
  expect outcome(veteran([stop])) == ["2001-02-01: 6 months for [6]"]
}

test "a ban that's no longer a repeat is shorter, so an earlier reinstatement takes effect" {
  driver = Driver {
    ..veteran([
      reversed(ticket("2019-01-01", 12, "2019-01-01"), "2021-01-01"),
      ticket("2020-03-01", 12, "2020-03-01"),
    ]),
    reinstatements: [date("2020-09-01")],
  }

  before = standing_on(driver, "2020-12-31")
  expect before.license == :banned(date("2021-03-01")) and before.premature_reinstatements.size == 1
  after = standing_on(driver, "2021-01-01")
  expect after.license == :valid and after.premature_reinstatements.is_empty()
}

test "bans that were set aside are listed by start, and then by the day set aside" {
  driver = veteran([
    reversed(ticket("2019-01-01", 12, "2019-06-01"), "2020-03-01"),
    reversed(ticket("2019-02-01", 12, "2019-06-01"), "2020-02-01"),
    reversed(ticket("2019-03-01", 12, "2019-07-01"), "2020-01-01"),
  ])
  expect outcome(driver) == [
    "2019-06-01: set aside on 2020-02-01",
    "2019-06-01: set aside on 2020-03-01",
    "2019-07-01: set aside on 2020-01-01",
  ]
}
