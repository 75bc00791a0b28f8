// A ban, a ban that has been set aside, and the ledger that holds a driver's.
part of bans

// `count` is the one that reached the limit. The ban uses up all of its entries.
pub data Ban {
  starts: Date,
  months: Months,
  count: Count,
  already_served: Size = 0,  // The days that come off its end. There may be more than it has.
  ceiling: Months? = none,   // The most months of any ban that it replaced.
}

// A ban that a reversal on `decided` left short of its limit. Its months and lines are as
// they were just before that day's recount.
pub data SetAside {
  starts: Date,
  decided: Date,
  months: Months,
  lines: List<Entry>,
  days_served: Size,  // What comes off a ban that replaces it.
}

pub data Ledger {
  bans: List<Ban> = [],             // Those that stand, oldest first.
  set_aside: List<SetAside> = [],   // In the order that they were set aside.
  unreplaced: List<SetAside> = [],  // Those of them that no ban has replaced yet.
}

// Returns the first day on which the driver may be reinstated, or none if it's after the year 9999.
pub fn Ban.ends(self) -> Date? {
  claim every day: Date { (result is some(end) and end <= day) == @is_served_by(day) }
  claim if result is some(end) { @starts <= end }

  // With no time off, it runs for all of its months.
  claim if @already_served == 0 {
    result != @starts and every day: Date {
      @is_served_by(day) == (calendar.whole_months(@starts, day) >= @months)
    }
  }

  calendar.shortened_end(@starts, @months, @already_served)
}

pub fn Ban.has_ended(self, day: Date) -> Bool { @ends() is some(end) and end <= day }
