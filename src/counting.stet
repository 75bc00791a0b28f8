// Adds up a driver's points within a counting window, by the days on which things happened.
import time { Date }
import ./calendar
import ./history { Driver }
import ./policy { Limit, Points, Policy, Window }

// A position in one of a Driver's lists.
pub type Source = course(Int) | occasion(Int)

// An occasion adds its points to a count, and a course takes its points off.
pub data Entry { day: Date, source: Source, points: Points }

// The points within the window that ends on `last_day`, and the entries that made a difference.
pub data Count { window: Window, last_day: Date, limit: Limit, points: Int, entries: List<Entry> }

pub fn Count.reaches_limit(self) -> Bool { @points >= @limit }

// Returns the driver's courses, and the occasions that carry points by `known_by`, oldest first.
pub fn entries(rules: Policy, driver: Driver, known_by: Date) -> List<Entry> {
  courses = List.filled_by(driver.courses.size, at => Entry {
    day: driver.courses[at],
    source: :course(at),
    points: rules.course_points,
  })

  occasions = List.filled_by(driver.occasions.size, at => Entry {
    day: driver.occasions[at].day,
    source: :occasion(at),
    points: driver.occasions[at].points_on(known_by),
  })

  // The sort is stable, so a course comes before the offenses of its own day.
  (courses + occasions).filter(entry => entry.points > 0).sorted_by(entry => entry.day)
}

// Counts the window that ends on `last_day`. The entries have to be oldest first.
pub fn count(
  rules: Policy,
  licensed: Date,
  record: [Entry],
  window: Window,
  last_day: Date,
) -> Count {
  var points = 0, counted = List<Entry>()
  for entry in record {
    if not calendar.covers(entry.day, window.months, last_day) { continue }
    before = points
    points = match entry.source {
      :occasion(_) => points + entry.points
      :course(_) => max(points - entry.points, 0)  // A course can't bank credit.
    }

    if points != before { counted.push(entry) }
  }

  Count {
    window,
    last_day,
    limit: rules.limit(window, licensed, last_day),
    points,
    entries: counted,
  }
}
