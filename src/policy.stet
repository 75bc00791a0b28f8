// The licensing authority's rules: the point schedule, the counting windows and the ban lengths.
import json { Json }
import time { Date }
import ./calendar { Months }
import ./labels

pub type Points = u32
pub type Limit = Points where it >= 1

// A ban follows when the points within `months` reach the limit.
pub data Window { months: Months, limit: Limit, new_driver_limit: Limit }
  where new_driver_limit <= limit, "new_driver_limit can't be above limit"

pub type Windows = List<Window> where it.size > 0, "needs at least one window"

// The length of a first ban, a second and so on. The last one serves for all further bans.
pub type BanLengths = List<Months>
  where it.size > 0, "needs at least one length",
    it.is_sorted(), "a repeat ban can't be shorter than the one before it"

pub data Policy {
  schedule: Map<Text, Points>,  // The points for each offense code.
  windows: Windows,
  new_driver_months: Months,  // How long a driver is new for, from the day of the first license.
  ban_months: BanLengths,
  repeat_months: Months? = none,  // How long a ban makes the next one a repeat. None is forever.
  course_points: Points = 0,      // The most that one course takes off.
}

pub Window is Json
pub Policy is Json

// Two codes that differ only in the spaces around them. A row couldn't say which one it means.
pub data RepeatedCode { code: Text }

pub RepeatedCode is Shown {
  fn text(self) -> Text { "the schedule has the code {@code} twice" }
}

// Reads a policy from JSON. An unknown name is refused, since it may be a misspelled rule.
pub fn parse(source: [u8]) -> Policy {
  rules = json.decode_strict<Policy>(source)
  var schedule = Map<Text, Points>()
  for written, points in rules.schedule {
    code = labels.trim(written)
    if schedule.has(code) { fail RepeatedCode { code } }
    schedule[code] = points
  }

  Policy { ..rules, schedule }
}

// Returns the limit on `day` for a driver who was first licensed on `licensed`.
pub fn Policy.limit(self, window: Window, licensed: Date, day: Date) -> Limit {
  claim result <= window.limit
  claim result
    == if calendar.whole_months(licensed, day) < @new_driver_months {
      window.new_driver_limit
    } else {
      window.limit
    }

  is_new_driver = not calendar.has_ended(licensed, @new_driver_months, day)
  if is_new_driver { window.new_driver_limit } else { window.limit }
}

// Returns the length of a ban, given the number of recent days on which other bans started.
pub fn Policy.ban_length(self, earlier_ban_days: Size) -> Months {
  claim result == (@ban_months.get(earlier_ban_days) else @ban_months[@ban_months.size - 1])

  @ban_months[min(earlier_ban_days, @ban_months.size - 1)]
}

pub proof fn a_repeat_ban_is_never_shorter(policy: Policy, fewer: Size, more: Size) {
  require fewer <= more

  claim policy.ban_length(fewer) <= policy.ban_length(more)
}
