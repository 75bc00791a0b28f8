import ./helpers { date, occasion, sample_policy, ticket, veteran }

fn points_on(driver: Driver, day: Str) -> Int {
  rules = sample_policy()
  count(
    rules,
    driver.licensed,
    entries(rules, driver, date(day)),
    rules.windows[0],
    date(day),
  ).points
}

test "points count once convicted, and expire by the day of the offense" {
  driver = veteran([ticket("2020-01-10", 3, "2020-09-01"), ticket("2020-02-01", 6, "")])
  expect points_on(driver, "2020-08-31") == 0
  expect points_on(driver, "2020-09-01") == 3
  expect points_on(driver, "2023-01-09") == 3
  expect points_on(driver, "2023-01-10") == 0
}

test "an occasion counts as its most serious conviction so far" {
  driver = veteran([
    occasion("2020-01-10", [(6, "2020-05-01"), (3, "2020-03-01"), (6, "2020-06-01"), (9, "")]),
  ])
  expect points_on(driver, "2020-03-01") == 3
  expect points_on(driver, "2020-05-01") == 6
  expect points_on(driver, "2020-06-01") == 6
}

test "a course takes points off earlier offenses, even those convicted after it" {
  driver = veteran([ticket("2020-01-10", 6, "2020-09-01")], ["2020-03-01"])
  expect points_on(driver, "2020-09-01") == 3
}

test "a course does nothing before its day" {
  driver = veteran([ticket("2020-01-10", 6, "2020-02-01")], ["2020-03-01"])
  expect points_on(driver, "2020-02-29") == 6
  expect points_on(driver, "2020-03-01") == 3
}

test "a course banks no credit, even for an offense on its own day" {
  driver = veteran(
    [ticket("2020-03-01", 6, "2020-04-01"), ticket("2020-01-10", 1, "2020-02-01")],
    ["2020-03-01"],
  )
  expect points_on(driver, "2020-04-01") == 6
}

test "a course's credit expires with the points that it took off" {
  driver = veteran(
    [ticket("2020-01-10", 3, "2020-02-01"), ticket("2022-06-01", 6, "2022-07-01")],
    ["2022-01-01"],
  )
  expect points_on(driver, "2023-01-09") == 6
  expect points_on(driver, "2023-01-10") == 6
}
