// What has happened to one driver. Every list here may be in any order.
import time { Date }
import ./policy { Points }

pub data Charge { code: Text, points: Points }

// A case is pending until it's convicted or dismissed. `code` and `points` are as it was charged.
pub data Offense {
  ticket: Text,
  code: Text,
  points: Points,
  convicted: Date? = none,
  convicted_of: Charge? = none,  // What the conviction was for, if it names a code.
  dismissed: Date? = none,
  reversed: Date? = none,
}
  where convicted is none or dismissed is none, "a case can't be both convicted and dismissed",
    convicted_of is none or convicted is not none, "a changed charge needs a conviction",
    reversed is none or (convicted is some(decided) and decided <= (reversed else decided)),
    "a reversal needs a conviction on or before its day"

// The offenses that were committed together, such as those of one traffic stop.
pub data Occasion { day: Date, offenses: List<Offense> }
  where offenses.all(offense => day <= (offense.convicted else day)),
    "a conviction can't come before its offense",
    offenses.all(offense => day <= (offense.dismissed else day)),
    "a dismissal can't come before its offense"

pub data Driver {
  name: Text,
  licensed: Date,  // The day of the first license.
  occasions: List<Occasion> = [],
  courses: List<Date> = [],
  reinstatements: List<Date> = [],
}

pub fn Offense.is_convicted_by(self, day: Date) -> Bool {
  @convicted is some(decided) and decided <= day
}

pub fn Offense.is_dismissed_by(self, day: Date) -> Bool {
  @dismissed is some(decided) and decided <= day
}

pub fn Offense.is_reversed_by(self, day: Date) -> Bool {
  @reversed is some(decided) and decided <= day
}

// Returns whether the offense has a conviction that stands at the end of `day`.
pub fn Offense.stands_on(self, day: Date) -> Bool {
  @is_convicted_by(day) and not @is_reversed_by(day)
}

pub fn Offense.convicted_code(self) -> Str {
  if @convicted_of is some(charge) { charge.code } else { @code }
}

pub fn Offense.convicted_points(self) -> Points { @convicted_of?.points else @points }

// Returns the offense as it was before anything was decided.
pub fn Offense.as_charged(self) -> Offense {
  Offense { ticket: @ticket, code: @code, points: @points }
}

// Returns what the occasion counts for on `day`: its most serious conviction that stands.
pub fn Occasion.points_on(self, day: Date) -> Points {
  claim every offense in @offenses { counts_for(offense, day) <= result }
  claim result == 0 or any offense in @offenses { counts_for(offense, day) == result }

  var worst: Points = 0
  for offense in @offenses {
    if offense.stands_on(day) { worst = max(worst, offense.convicted_points()) }
  }

  worst
}

// An offense has its conviction's points from the day of that conviction, until any reversal.
pub spec fn counts_for(offense: Offense, day: Date) -> Int {
  convicted = offense.convicted else return 0
  if day < convicted or (offense.reversed is some(reversed) and reversed <= day) { return 0 }
  if offense.convicted_of is some(charge) { charge.points } else { offense.points }
}

pub fn Driver.has_reversal_on(self, day: Date) -> Bool {
  @occasions.any(occasion => occasion.offenses.any(offense => offense.reversed == day))
}

// Nothing is reversed after `from`, up to and including `to`.
pub spec fn no_reversal_between(driver: Driver, from: Date, to: Date) -> Bool {
  every occasion in driver.occasions {
    every offense in occasion.offenses { not (offense.reversed is some(day) and from < day <= to) }
  }
}

// The two histories differ in nothing but the decisions that come after `day`.
pub spec fn agree_until(a: Driver, b: Driver, day: Date) -> Bool {
  a.licensed == b.licensed
    and a.courses == b.courses
    and a.reinstatements == b.reinstatements
    and occasions_agree_until(a.occasions, b.occasions, day)
}

pub spec fn occasions_agree_until(a: [Occasion], b: [Occasion], day: Date) -> Bool {
  a.size == b.size and every at, ours in a {
    ours.day == b[at].day and offenses_agree_until(ours.offenses, b[at].offenses, day)
  }
}

pub spec fn offenses_agree_until(a: [Offense], b: [Offense], day: Date) -> Bool {
  a.size == b.size and every at, ours in a {
    theirs = b[at]
    ours.ticket == theirs.ticket
      and ours.code == theirs.code
      and ours.points == theirs.points
      and ((ours.convicted == theirs.convicted and ours.convicted_of == theirs.convicted_of)
        or not (ours.is_convicted_by(day) or theirs.is_convicted_by(day)))
      and (ours.dismissed == theirs.dismissed
        or not (ours.is_dismissed_by(day) or theirs.is_dismissed_by(day)))
      and (ours.reversed == theirs.reversed
        or not (ours.is_reversed_by(day) or theirs.is_reversed_by(day)))
  }
}
