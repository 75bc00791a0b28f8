// What has happened to one driver. Every list here may be in any order.
import time { Date }
import ./policy { Points }

// `convicted` is none while the case is pending.
pub data Offense { ticket: Text, code: Text, points: Points, convicted: Date? = none }

// The offenses that were committed together, such as those of one traffic stop.
pub data Occasion { day: Date, offenses: List<Offense> }
  where offenses.all(offense => day <= (offense.convicted else day)),
    "a conviction can't come before its offense"

pub data Driver {
  name: Text,
  licensed: Date,  // The day of the first license.
  occasions: List<Occasion> = [],
  courses: List<Date> = [],
  reinstatements: List<Date> = [],
}

pub fn Offense.is_convicted_by(self, day: Date) -> Bool {
  @convicted is some(decided) and decided <= day
}

// Returns what the occasion counts for on `day`: its most serious offense that's been convicted.
pub fn Occasion.points_on(self, day: Date) -> Points {
  claim every offense in @offenses {
    if offense.convicted is some(decided) and decided <= day { offense.points <= result }
  }

  claim result == 0 or any offense in @offenses {
    offense.convicted is some(decided) and decided <= day and offense.points == result
  }

  @offenses.filter(offense => offense.is_convicted_by(day)).map(offense => offense.points).max()
    else 0
}
