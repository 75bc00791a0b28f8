// What the tests of several modules share.
import time { Date }
import ./history { Driver, Occasion, Offense }
import ./policy { Points, Policy, Window }
import ./records
import ./standing { Standing }

pub const header = "driver,event,date,ticket,code,occasion"

pub fn date(text: Str) -> Date { Date.parse(text) else panic("a test has a bad date") }

// The limit is 12 points in three years, or 6 for the first two years of a license.
pub fn sample_policy() -> Policy {
  Policy {
    schedule: Map.of_pairs([("parking", 0), ("speeding", 3), ("phone", 6)]),
    windows: [Window { months: 36, limit: 12, new_driver_limit: 6 }],
    new_driver_months: 24,
    ban_months: [6, 12, 24],
    repeat_months: 36,
    course_points: 3,
  }
}

// Makes an occasion from each offense's points and day of conviction, which is "" if it's pending.
pub fn occasion(day: Str, offenses: [(Points, Str)]) -> Occasion {
  Occasion {
    day: date(day),
    offenses: offenses.map(((points, convicted)) => Offense {
      ticket: "T",
      code: "speeding",
      points,
      convicted: if convicted == "" { none } else { date(convicted) },
    }),
  }
}

// Makes an occasion with one offense.
pub fn ticket(day: Str, points: Points, convicted: Str) -> Occasion {
  occasion(day, [(points, convicted)])
}

// Dismisses the occasion's first offense.
pub fn dismissed(take stop: Occasion, day: Str) -> Occasion {
  stop.offenses[0].dismissed = date(day)
  stop
}

// Reverses the conviction of the occasion's first offense.
pub fn reversed(take stop: Occasion, day: Str) -> Occasion {
  stop.offenses[0].reversed = date(day)
  stop
}

// Makes a driver who has long since stopped being new.
pub fn veteran(take occasions: List<Occasion>, courses: [Str] = []) -> Driver {
  Driver {
    name: "Ann",
    licensed: date("2000-01-01"),
    occasions,
    courses: courses.map(day => date(day)),
  }
}

pub fn standing_on(driver: Driver, day: Str) -> Standing {
  standing.assess(sample_policy(), driver, date(day))
}

// Returns why a file of records is refused, or "accepted".
pub fn refusal(rules: Policy, file: Str) -> Text {
  _ = records.parse(rules, file) catch e { return "{e}" }
  "accepted"
}
