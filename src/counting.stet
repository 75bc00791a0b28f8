// Adds up a driver's points within a counting window, by the days on which things happened.
part lemmas/counting

import time { Date }
import ./calendar
import ./history { Driver }
import ./policy { Limit, Points, Policy, Window }

// A position in one of a Driver's lists.
pub type Source = course(Int) | occasion(Int)

// An occasion adds its points to a count, and a course takes its points off.
pub data Entry { day: Date, source: Source, points: Points }

// The points within the window that ends on `last_day`, and the entries that made a difference.
// A course is there with just the points that it took off.
pub data Count { window: Window, last_day: Date, limit: Limit, points: Int, entries: List<Entry> }

pub fn Count.reaches_limit(self) -> Bool { @points >= @limit }

// Returns the driver's courses, and the occasions that carry points by `known_by`, oldest first.
pub fn entries(rules: Policy, driver: Driver, known_by: Date) -> List<Entry> {
  claim every entry in result { is_entry(rules, driver, known_by, entry) }

  // Nothing is left out or listed twice.
  claim every at, occasion in driver.occasions {
    if occasion.points_on(known_by) > 0 {
      any entry in result { entry.source == :occasion(at) }
    }
  }

  claim every at in 0..driver.courses.size {
    if rules.course_points > 0 {
      any entry in result { entry.source == :course(at) }
    }
  }

  claim every entry: Entry {
    result.has(entry) == is_entry(rules, driver, known_by, entry)
  }

  claim every i in 0..result.size {
    every j in 0..i {
      result[j].source != result[i].source and result[j].day <= result[i].day
    }
  }

  claim result.strictly_sorted(comes_before)

  courses: [Date] = if rules.course_points > 0 { driver.courses } else { [] }
  var occasions = List.filled_by(driver.occasions.size, at => Entry {
    day: driver.occasions[at].day,
    source: :occasion(at),
    points: driver.occasions[at].points_on(known_by),
  })

  occasions.retain(entry => entry.points > 0)
  with_courses(occasions, courses, _ => rules.course_points)
}

// Returns the occasions and the courses in the order that they're counted. `credit` gives what the
// course at a position can take off.
pub fn with_courses(
  take occasions: List<Entry>,
  courses: [Date],
  credit: fn(Int) -> Points,
) -> List<Entry> {
  credits = List.filled_by(courses.size, at => Entry {
    day: courses[at],
    source: :course(at),
    points: credit(at),
  })

  var record = credits + occasions
  record.sort_by(entry => entry.day)  // It's stable, so a course comes before its day's offenses.
  record
}

// Whether an entry is true to the driver's history, as it's known on `known_by`.
pub spec fn is_entry(rules: Policy, driver: Driver, known_by: Date, entry: Entry) -> Bool {
  entry.points > 0 and match entry.source {
    :course(at) => 0 <= at < driver.courses.size
      and entry.day == driver.courses[at]
      and entry.points == rules.course_points
    :occasion(at) => 0 <= at < driver.occasions.size
      and entry.day == driver.occasions[at].day
      and entry.points == driver.occasions[at].points_on(known_by)
  }
}

// Entries go by their days, and a course comes before the offenses of its own day.
pub spec fn comes_before(a: Entry, b: Entry) -> Bool {
  if a.day != b.day { return a.day < b.day }
  match (a.source, b.source) {
    (:course(i), :course(j)) | (:occasion(i), :occasion(j)) => i < j
    (:course(_), :occasion(_)) => true
    (:occasion(_), :course(_)) => false
  }
}

// The entry is one of the record's occasions, or some or all of one of its courses.
pub spec fn is_drawn_from(record: [Entry], entry: Entry) -> Bool {
  if entry.source is :occasion(_) { return record.has(entry) }
  any whole in record {
    whole.source == entry.source and whole.day == entry.day and entry.points <= whole.points
  }
}

pub spec fn is_within(day: Date, months: Int, last_day: Date) -> Bool {
  day <= last_day and calendar.whole_months(day, last_day) < months
}

pub spec fn up_to(record: [Entry], day: Date) -> [Entry] {
  record.filter(entry => entry.day <= day)
}

// The points of the occasions within a window, before any course.
pub spec fn earned(record: [Entry], months: Int, last_day: Date) -> Int {
  record.sum(entry => if entry.source is :occasion(_) and is_within(entry.day, months, last_day) {
    Int(entry.points)
  } else {
    0
  })
}

// The points that the entries have from one occasion or course.
pub spec fn points_from(record: [Entry], source: Source) -> Int {
  record.sum(entry => if entry.source == source { Int(entry.points) } else { 0 })
}

// The entries have no more from any occasion or course than the record has.
pub spec fn is_part_of(entries: [Entry], record: [Entry]) -> Bool {
  every source: Source { points_from(entries, source) <= points_from(record, source) }
}

// The occasions' points, less the whole of each course's.
pub spec fn net(record: [Entry]) -> Int {
  record.sum(entry => if entry.source is :occasion(_) {
    Int(entry.points)
  } else {
    -Int(entry.points)
  })
}

// The points within a window, after each course has taken off what it can.
pub spec fn total(record: [Entry], months: Int, last_day: Date) -> Int {
  claim 0 <= result <= earned(record, months, last_day)
  claim if record.all(entry => entry.source is :occasion(_)) {
    result == earned(record, months, last_day)
  }

  last = record.last() else return 0
  before = total(record[..record.size - 1], months, last_day)
  if not is_within(last.day, months, last_day) { return before }
  if last.source is :occasion(_) { before + last.points } else { max(before - last.points, 0) }
}

// The points within a window from the day `from` on, less the whole of each course after that day.
pub spec fn run(record: [Entry], months: Int, from: Date, last_day: Date) -> Int {
  record.sum(entry => if not is_within(entry.day, months, last_day) {
    0
  } else if entry.source is :occasion(_) {
    if from <= entry.day { Int(entry.points) } else { 0 }
  } else {
    if from < entry.day { -Int(entry.points) } else { 0 }
  })
}

// Counts the window that ends on `last_day`. The entries have to be oldest first.
pub fn count(
  rules: Policy,
  licensed: Date,
  record: [Entry],
  window: Window,
  last_day: Date,
) -> Count {
  claim result.window == window and result.last_day == last_day
  claim result.limit == rules.limit(window, licensed, last_day)
  claim result.points == total(record, window.months, last_day)
  claim every entry in result.entries {
    is_drawn_from(record, entry) and is_within(entry.day, window.months, last_day)
  }

  claim is_part_of(result.entries, record)

  // The entries add up to the points, so a ban that uses them up takes no more and no less.
  claim net(result.entries) == result.points

  // Every occasion with points is among them, so that ban leaves none behind.
  claim every entry in record {
    if entry.source is :occasion(_)
        and entry.points > 0
        and is_within(entry.day, window.months, last_day) {
      result.entries.has(entry)
    }
  }

  // Those entries are enough to work out the total on any later day, if nothing else happens.
  claim if record.strictly_sorted(comes_before) {
    result.entries.strictly_sorted(comes_before) and every later: Date {
      if last_day <= later {
        total(result.entries, window.months, later)
          == total(up_to(record, last_day), window.months, later)
      }
    }
  }

  claim if record.strictly_sorted(comes_before) {
    total(result.entries, window.months, last_day) == result.points
  } by {
    later_entries_are_ignored(record, window.months, last_day, last_day)
  }

  var points = 0, counted = List<Entry>()
  for at, entry in record {
    invariant points == total(record[..at], window.months, last_day)
    invariant every kept in counted { is_drawn_from(record[..at], kept) }
    invariant is_part_of(counted, record[..at])
    invariant if record.strictly_sorted(comes_before) { counted.strictly_sorted(comes_before) }
    invariant if record.strictly_sorted(comes_before) {
      every later: Date {
        if last_day <= later {
          total(counted, window.months, later)
            == total(up_to(record[..at], last_day), window.months, later)
        }
      }
    }

    proof if record.strictly_sorted(comes_before) {
      no_later_total_is_higher(record[..at], window.months, last_day)
    }

    if not calendar.covers(entry.day, window.months, last_day) { continue }
    change = match entry.source {
      :occasion(_) => Int(entry.points)
      :course(_) => -min(points, entry.points)  // A course can't bank credit.
    }

    points += change
    if change != 0 {
      counted.push(Entry { ..entry, points: Points(change.abs()) })
    }
  }

  Count {
    window,
    last_day,
    limit: rules.limit(window, licensed, last_day),
    points,
    entries: counted,
  }
}
