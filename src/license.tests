import ./helpers { date, sample_policy, ticket, veteran }

fn status_on(driver: Driver, day: Str) -> License {
  status(driver, bans.imposed(sample_policy(), driver, date(day)).bans, date(day))
}

// Makes a driver who gets a ban on each of `ban_days`.
fn banned_driver(ban_days: [Str], reinstatements: [Str]) -> Driver {
  Driver {
    ..veteran(ban_days.map(day => ticket(day, 12, day))),
    reinstatements: reinstatements.map(day => date(day)),
  }
}

test "a license is valid until a ban, and again once it's reinstated" {
  driver = banned_driver(["2020-01-15"], ["2020-08-01"])
  expect status_on(driver, "1999-12-31") == :not_yet_issued
  expect status_on(driver, "2000-01-01") == :valid
  expect status_on(driver, "2020-01-14") == :valid
  expect status_on(driver, "2020-01-15") == :banned(date("2020-07-15"))
  expect status_on(driver, "2020-07-14") == :banned(date("2020-07-15"))
  expect status_on(driver, "2020-07-15") == :awaiting_reinstatement(date("2020-07-15"))
  expect status_on(driver, "2020-08-01") == :valid
}

test "a reinstatement before a ban's end restores nothing" {
  driver = banned_driver(["2020-01-15"], ["2020-07-14", "2019-01-01"])
  today = date("2021-01-01")
  expect status_on(driver, "2021-01-01") == :awaiting_reinstatement(date("2020-07-15"))
  expect premature_reinstatements(driver, bans.imposed(sample_policy(), driver, today).bans, today)
    == [date("2020-07-14")]
}

test "a reinstatement after one ban doesn't lift another that overlaps it" {
  driver = banned_driver(["2020-01-15", "2020-03-01"], ["2020-07-15", "2021-03-01"])
  expect status_on(driver, "2020-07-15") == :banned(date("2021-03-01"))
  expect status_on(driver, "2021-03-01") == :valid
}

test "a first license lifts a ban that has been served" {
  driver = banned_driver(["1998-01-01"], [])
  expect status_on(driver, "1998-02-01") == :banned(date("1998-07-01"))
  expect status_on(driver, "1999-01-01") == :not_yet_issued
  expect status_on(driver, "2000-01-01") == :valid
}

expect status_on(banned_driver(["9999-12-01"], ["9999-12-31"]), "9999-12-31") == :banned(none)

// Returns the state on 2021-01-01 and how many reinstatements were premature, after a ban for the
// 182 days from 2020-01-15.
fn after_time_off(already_served: Size, reinstated: Str) -> (License, Int) {
  driver = banned_driver(["2020-01-15"], [reinstated])
  today = date("2021-01-01")
  started =
    bans.imposed(sample_policy(), driver, today).bans.map(ban => Ban { ..ban, already_served })
  (status(driver, started, today), premature_reinstatements(driver, started, today).size)
}

test "a reinstatement is judged by the end that time off leaves" {
  expect after_time_off(14, "2020-06-30") == (:awaiting_reinstatement(date("2020-07-01")), 1)
  expect after_time_off(14, "2020-07-01") == (:valid, 0)
}

test "a ban with nothing left to serve needs a reinstatement on or after its day" {
  days = each(182, 400)
  expect after_time_off(days, "2020-01-14") == (:awaiting_reinstatement(date("2020-01-15")), 0)
  expect after_time_off(days, "2020-01-15") == (:valid, 0)
}
