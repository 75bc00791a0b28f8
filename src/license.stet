// Whether a driver may drive on a given day.
import time { Date }
import ./bans { Ban }
import ./history { Driver }

pub type License =
  | valid
  | not_yet_issued
  | banned(ends: Date?)  // There's no end if it would be after the year 9999.
  | awaiting_reinstatement(since: Date)

// Returns the state of the license on `today`, given the bans that have started by then.
pub fn status(driver: Driver, started: [Ban], today: Date) -> License {
  claim (result is :valid)
    == (driver.licensed <= today and every ban in started {
      any day in driver.reinstatements + [driver.licensed] {
        ban.is_served_by(day) and day <= today
      }
    })

  // Nobody is licensed during a ban.
  claim every ban in started {
    if not ban.is_served_by(today) { result is :banned(_) }
  }

  // The day that's shown is the first on which every ban has been served.
  claim if result is :banned(ends) {
    every day: Date {
      (ends is some(end) and end <= day) == started.all(ban => ban.is_served_by(day))
    }
  }

  claim if result is :awaiting_reinstatement(since) {
    every day: Date { (since <= day) == started.all(ban => ban.is_served_by(day)) }
  }

  // The other states are only shown when they're true.
  claim (result is :banned(_)) == started.any(ban => not ban.is_served_by(today))
  claim (result is :not_yet_issued)
    == (today < driver.licensed and started.all(ban => ban.is_served_by(today)))

  in_force = started.filter(ban => not is_lifted(ban, driver, today))
  if in_force.any(ban => ban.ends() is none) { return :banned(none) }
  last_end = in_force.filter_map(ban => ban.ends()).max()
  if last_end is some(end) and today < end { return :banned(end) }
  if today < driver.licensed { return :not_yet_issued }
  if last_end is some(end) { :awaiting_reinstatement(end) } else { :valid }
}

// A first license also lifts a ban, for someone who was banned before they ever had one.
fn is_lifted(ban: Ban, driver: Driver, today: Date) -> Bool {
  (driver.reinstatements + [driver.licensed]).any(day => ban.has_ended(day) and day <= today)
}

// Returns the reinstatements up to `today` that fell during a ban, and so restored nothing.
pub fn premature_reinstatements(driver: Driver, started: [Ban], today: Date) -> List<Date> {
  driver.reinstatements
    .filter(
      day => day <= today and started.any(ban => ban.starts <= day and not ban.has_ended(day))
    )
    .sorted()
}
