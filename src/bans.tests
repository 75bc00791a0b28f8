import ./helpers { date, occasion, sample_policy, ticket, veteran }
import ./policy { Points, Window }
import ./worlds { World, random_world, random_world_of_appeals, random_world_of_courses }

// Describes each ban that the driver ever gets.
fn outcome(driver: Driver, rules: Policy = sample_policy()) -> List<Text> {
  imposed(rules, driver, date("9999-12-31")).bans
    .map(ban => "{ban.starts}: {ban.months} months for {ban.count.points}")
}

test "a ban starts with the conviction that reaches the limit, whichever offense came last" {
  driver = veteran([ticket("2020-01-01", 6, "2021-03-01"), ticket("2020-06-01", 6, "2020-07-01")])
  expect outcome(driver) == ["2021-03-01: 6 months for 12"]
  expect imposed(sample_policy(), driver, date("2021-02-28")).bans.is_empty()
}

test "one point short, or a pending case, brings no ban" {
  first = ticket("2020-01-01", 6, "2020-02-01")
  expect outcome(veteran([first, ticket("2020-06-01", 5, "2020-07-01")])).is_empty()
  expect outcome(veteran([first, ticket("2020-06-01", 6, "")])).is_empty()
}

test "the window goes by the offenses, even if the points expired before the conviction" {
  first = ticket("2020-01-01", 6, "2022-12-01")
  expect outcome(veteran([first, ticket("2022-12-31", 6, "2027-01-01")]))
    == ["2027-01-01: 6 months for 12"]
  expect outcome(veteran([first, ticket("2023-01-01", 6, "2023-01-02")])).is_empty()
}

test "the new driver's limit goes by the last offense, and not by its conviction" {
  first = ticket("2000-06-01", 3, "2000-07-01")
  expect outcome(veteran([first, ticket("2001-12-31", 3, "2002-08-01")]))
    == ["2002-08-01: 6 months for 6"]
  expect outcome(veteran([first, ticket("2002-01-01", 3, "2002-08-01")])).is_empty()
}

test "a late conviction can't reuse the points of an earlier ban" {
  driver = veteran([
    ticket("2020-01-01", 6, "2020-02-01"),
    ticket("2020-02-01", 6, "2021-01-01"),
    ticket("2020-03-01", 6, "2020-04-01"),
  ])
  expect outcome(driver) == ["2020-04-01: 6 months for 12"]
  expect outcome(veteran(driver.occasions + [ticket("2022-01-01", 6, "2022-02-01")]))
    == ["2020-04-01: 6 months for 12", "2022-02-01: 12 months for 12"]
}

test "a worse conviction counts for what no ban has used of its occasion" {
  driver = veteran([
    occasion("2020-01-01", [(6, "2020-02-01"), (24, "2021-01-01")]),
    ticket("2020-03-01", 6, "2020-04-01"),
  ])
  expect outcome(driver) == ["2020-04-01: 6 months for 12", "2021-01-01: 12 months for 18"]
}

test "a later conviction that's no more serious adds nothing to an occasion that a ban used" {
  driver = veteran([
    occasion("2020-01-01", [(12, "2020-02-01"), (each(3, 12), "2021-01-01")]),
    ticket("2020-03-01", 11, "2020-04-01"),
  ])
  expect outcome(driver) == ["2020-02-01: 6 months for 12"]
}

test "what several bans have used of an occasion is all taken off" {
  stop = occasion("2020-01-01", [(12, "2020-02-01"), (25, "2020-03-01"), (39, "2020-04-01")])
  expect outcome(veteran([stop])) == [
    "2020-02-01: 6 months for 12",
    "2020-03-01: 12 months for 13",
    "2020-04-01: 24 months for 14",
  ]
}

test "what a worse conviction adds is judged by the limit on the day of its occasion" {
  stop = occasion("2001-12-31", [(6, "2002-02-01"), (12, "2009-01-01")])
  expect outcome(veteran([stop])) == ["2002-02-01: 6 months for 6", "2009-01-01: 6 months for 6"]
}

test "convictions on one day can bring two bans, which have one length" {
  tickets = [1, 2, 3, 4, 5].map(month => ticket("2020-0{month}-01", 6, "2020-09-01"))
  expect outcome(veteran(tickets)) == ["2020-09-01: 6 months for 12", "2020-09-01: 6 months for 12"]
}

test "bans that start together count as one when a later ban is a repeat" {
  hearings = ["2020-09-01", "2020-09-01", "2020-09-01", "2020-09-02", "2020-09-02", "2021-01-01"]
  driver = veteran(List.filled_by(6, at => ticket("2020-0{at + 1}-01", 12, hearings[at])))
  rules = Policy { ..sample_policy(), ban_months: [1, 2, 3, 4], repeat_months: each(36, none) }
  expect imposed(rules, driver, date("2022-01-01")).bans.map(ban => ban.months)
    == [1, 1, 1, 2, 2, 3]
}

test "bans grow longer while the earlier ones are recent" {
  days = ["2010-01-01", "2011-01-01", "2012-12-31", "2014-01-01", "2017-01-01"]
  driver = veteran(days.map(day => ticket(day, 12, day)))
  lengths = imposed(sample_policy(), driver, date("2020-01-01")).bans.map(ban => ban.months)
  expect lengths == [6, 12, 24, 12, 6]

  unforgiving = Policy { ..sample_policy(), repeat_months: none }
  expect imposed(unforgiving, driver, date("2020-01-01")).bans.map(ban => ban.months)
    == [6, 12, 24, 24, 24]
}

test "a course helps only if it is taken by the day of the offense that reaches the limit" {
  tickets = [ticket("2020-01-01", 6, "2020-09-01"), ticket("2020-03-01", 6, "2020-09-01")]
  expect outcome(veteran(copy tickets[..], ["2020-03-01"])).is_empty()
  expect outcome(veteran(copy tickets[..], ["2020-03-02"])) == ["2020-09-01: 6 months for 12"]
}

test "a course that was counted in one ban gives no credit against another" {
  driver = veteran(
    [
      ticket("2020-01-01", 6, "2020-01-01"),
      ticket("2020-01-15", 6, "2021-01-01"),
      ticket("2020-03-01", 9, "2020-03-01"),
      ticket("2021-06-01", 6, "2021-06-01"),
    ],
    ["2020-02-01"],
  )
  expect outcome(driver) == ["2020-03-01: 6 months for 12", "2021-06-01: 12 months for 12"]
}

test "the credit that a ban didn't use comes off an earlier offense that's convicted later" {
  tickets = [ticket("2020-01-01", 1, "2020-01-01"), ticket("2020-03-01", 12, "2020-03-01")]
  (points, ban_count) = each((7, 1), (8, 2))  // The course has 2 points left, so the late 6 are 4.
  driver = veteran(
    tickets
      + [ticket("2020-01-15", 6, "2021-01-01"), ticket("2021-06-01", Points(points), "2021-06-01")],
    ["2020-02-01"],
  )
  expect outcome(driver).size == ban_count
}

test "any window can bring a ban, and the longest that reached its limit is used up" {
  rules = Policy {
    ..sample_policy(),
    windows: [
      Window { months: 12, limit: 4, new_driver_limit: 4 },
      Window { months: 36, limit: 8, new_driver_limit: 8 },
    ],
  }

  last = ticket("2022-01-01", 5, "2022-01-01")
  expect outcome(veteran([ticket("2020-01-01", 2, "2020-01-01"), last]), rules)
    == ["2022-01-01: 6 months for 5"]
  expect outcome(veteran([ticket("2020-01-01", 3, "2020-01-01"), last]), rules)
    == ["2022-01-01: 6 months for 8"]
}

// Checks each window's total on every day, before and after the ban at `at` uses up its points.
fn check_what_a_ban_takes(world: World, started: [Ban], at: Size) {
  driver = world.driver()
  ban = started[at]
  before = unused_entries(world.rules, driver, started[..at], ban.starts)
  after = unused_entries(world.rules, driver, started[..at + 1], ban.starts)
  for window in world.rules.windows {
    for day in world.timeline.days[..world.timeline.last_tick + 1] {
      taken = counting.count(world.rules, driver.licensed, before, window, day).points
        - counting.count(world.rules, driver.licensed, after, window, day).points
      expect 0 <= taken
      if day == ban.count.last_day and window.months >= ban.count.window.months {
        expect taken == ban.count.points
      }
    }
  }
}

test "a ban takes just its own points out of a window, and adds to none" (seed: u64) {
  for world in [random_world(seed), random_world_of_courses(seed)] {
    started = imposed(world.rules, world.driver(), world.date(world.timeline.last_tick)).bans
    for at in 0..started.size { check_what_a_ban_takes(world, started, at) }
  }
}

test "a ban that starts amid appeals also takes just its own points" (seed: u64) {
  world = random_world_of_appeals(seed)
  for day in world.timeline.days[..world.timeline.last_tick + 1] {
    started = imposed(world.rules, world.driver(), day).bans
    for at, ban in started {
      if ban.starts == day { check_what_a_ban_takes(world, started, at) }
    }
  }
}
