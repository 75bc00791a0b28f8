// What a ban gets from one that it replaces. The limit is 12, and a course takes off 3.
import ./helpers { date, occasion, reversed, sample_policy, standing_on, ticket, veteran }
import ./history { Driver }
import ./policy { Policy }
import ./worlds { random_world_of_retrials }
import ./report

// Describes each ban that stands.
fn outcome(driver: Driver, day: Str = "2022-01-01") -> List<Text> {
  standing_on(driver, day).bans
    .map(ban => "{ban.starts} to {ban.ends() else panic("it ends")}, {ban.already_served} served")
}

// One stop, whose ban is set aside on `won`, and which is convicted again on `retried`.
fn retrial(banned: Str, won: Str, retried: Str) -> Driver {
  veteran([reversed(occasion(banned, [(12, banned), (12, retried)]), won)])
}

test "a ban for other occasions gets nothing, and leaves the days served for one that does" {
  driver = veteran(
    retrial("2020-01-01", "2020-02-01", "2021-01-01").occasions
      + [ticket("2020-01-15", 12, "2020-06-01")]
  )
  expect outcome(driver)
    == ["2020-06-01 to 2020-12-01, 0 served", "2021-01-01 to 2021-05-31, 31 served"]
}

test "sharing only a course doesn't make a ban replace another" {
  driver = veteran(
    [
      reversed(ticket("2020-01-01", 6, "2020-04-01"), "2020-06-01"),
      reversed(ticket("2020-03-01", 9, "2020-04-01"), "2020-06-01"),
      ticket("2020-01-02", 6, "2021-01-01"),
      ticket("2020-03-02", 9, "2021-01-01"),
    ],
    ["2020-02-01"],
  )
  expect outcome(driver) == ["2021-01-01 to 2021-07-01, 0 served"]
}

test "a line that an earlier recount took from the old ban isn't shared" {
  driver = veteran([
    reversed(occasion("2020-01-01", [(3, "2020-03-01"), (12, "2021-01-01")]), "2020-04-01"),
    reversed(ticket("2020-02-01", 12, "2020-03-01"), "2020-05-01"),
  ])
  expect outcome(driver) == ["2021-01-01 to 2021-07-01, 0 served"]
}

test "a ban keeps its time off when a recount takes the line that it shared" {
  var stop = reversed(occasion("2020-01-01", [(12, "2020-01-01"), (3, "2020-06-01")]), "2020-02-01")
  stop.offenses[1].reversed = date("2020-07-01")
  driver = veteran([stop, ticket("2020-01-15", 12, "2020-06-01")])
  expect outcome(driver, each("2020-06-30", "2020-07-01"))
    == ["2020-06-01 to 2020-10-31, 31 served"]
}

test "a ban keeps its time off when a recount lowers its months" {
  driver = veteran(
    retrial("2020-01-01", "2020-02-01", "2021-01-01").occasions
      + [reversed(ticket("2019-01-01", 12, "2019-01-01"), "2021-02-01")]
  )
  expect outcome(driver, "2021-01-31")[1] == "2021-01-01 to 2021-12-01, 31 served"
  expect outcome(driver, "2021-02-01") == ["2021-01-01 to 2021-05-31, 31 served"]
}

test "days served go by the end that was shown the day before" {
  (earlier_won, expected) = each(("2020-12-31", 182), ("2021-01-01", 366))
  driver = veteran(
    retrial("2020-01-01", "2021-01-01", "2021-06-01").occasions
      + [reversed(ticket("2019-01-01", 12, "2019-01-01"), earlier_won)]
  )
  expect outcome(driver)[0].ends_with(", {expected} served")
}

fn months_of(driver: Driver, day: Str = "2022-01-01") -> List<Int> {
  standing_on(driver, day).bans.map(ban => Int(ban.months))
}

test "a ceiling goes by the months that were shown the day before" {
  (earlier_won, expected) = each(("2020-12-31", 6), ("2021-01-01", 12))
  driver = veteran(
    retrial("2020-01-01", "2021-01-01", "2021-06-01").occasions + [
      reversed(ticket("2019-01-01", 12, "2019-01-01"), earlier_won),
      ticket("2021-02-01", 12, "2021-02-01"),
      ticket("2021-03-01", 12, "2021-03-01"),
    ]
  )
  expect months_of(driver) == [6, 12, expected]
}

test "a ceiling is passed on through several appeals, and a later ban is still a repeat" {
  var stop = occasion("2020-01-01", [(12, "2020-01-01"), (12, "2020-04-01"), (12, "2020-06-01")])
  stop.offenses[0].reversed = date("2020-02-01")
  stop.offenses[1].reversed = date("2020-05-01")
  others = [ticket("2020-03-01", 12, "2020-03-01"), ticket("2020-07-01", 12, "2020-07-01")]
  expect months_of(veteran([stop] + others[..])) == [6, 6, 24]
}

test "a ban keeps its ceiling when a recount takes the line that it shared" {
  var stop = reversed(occasion("2020-01-01", [(12, "2020-01-01"), (3, "2020-06-01")]), "2020-02-01")
  stop.offenses[1].reversed = date("2020-07-01")
  driver =
    veteran([stop, ticket("2020-01-15", 12, "2020-06-01"), ticket("2020-03-01", 12, "2020-03-01")])
  expect months_of(driver, each("2020-06-30", "2020-07-01")) == [6, 6]
}

test "a ban with nothing left to serve makes a repeat, and passes its figure on if it's set aside" {
  var stop = occasion("2019-07-01", [(12, "2019-07-01"), (12, "2020-03-01"), (12, "2021-01-01")])
  stop.offenses[0].reversed = date("2020-02-01")
  expect outcome(veteran([stop, ticket("2021-01-01", 12, "2021-01-01")]))
    == ["2020-03-01 to 2020-03-01, 184 served", "2021-01-01 to 2022-01-01, 0 served"]

  stop.offenses[1].reversed = date("2020-06-01")
  expect outcome(veteran([stop])) == ["2021-01-01 to 2021-01-01, 184 served"]
}

test "a ban that would outlast the calendar can be set aside, and replaced by one that ends" {
  expect outcome(retrial("9999-07-01", "9999-08-31", "9999-09-01"), "9999-12-31")
    == ["9999-09-01 to 9999-12-31, 61 served"]
}

test "a heading gives the whole figure, however long the ban was" {
  rules = Policy { ..sample_policy(), ban_months: [36] }
  driver = retrial("2020-01-01", "2024-01-01", "2025-01-01")
  expect report.statement(rules, driver, date("2025-01-01"))
    .contains("Banned from 2025-01-01 until 2025-01-01 (36 months, 1,096 days already served)\n")
}

test "time off is never more than the days on which the driver was shown as banned" (seed: u64) {
  world = random_world_of_retrials(seed)
  var days_banned = 0
  for day in world.date(0).through(world.date(world.timeline.last_tick)) {
    found = world.standing_on(day)
    expect found.bans.all(ban => ban.starts < day or ban.already_served <= days_banned)
    if found.license is :banned(_) { days_banned += 1 }
  }
}
