// How a window's total changes with its last day, and with the entries that it's taken over.
part of counting

// While no entry arrives, the passing of time never raises a total.
pub proof fn totals_only_fall(record: [Entry], months: Int, day: Date, later: Date) {
  require record.strictly_sorted(comes_before), day <= later
  require every entry in record { entry.day <= day }

  claim total(record, months, later) <= total(record, months, day)

  if record.last() is some(last) {
    rest = record[..record.size - 1]
    totals_only_fall(rest, months, day, later)
    if not is_within(last.day, months, later) { nothing_is_within(rest, months, later) }
  }
}

pub proof fn nothing_is_within(record: [Entry], months: Int, day: Date) {
  require every entry in record { not is_within(entry.day, months, day) }

  claim total(record, months, day) == 0
}

pub proof fn later_entries_are_ignored(record: [Entry], months: Int, day: Date, today: Date) {
  require day <= today

  claim total(record, months, day) == total(up_to(record, today), months, day)

  if record.size > 0 {
    later_entries_are_ignored(record[..record.size - 1], months, day, today)
  }
}

// Only a course can lower a total, and none comes after an offense on the offense's own day.
proof fn the_rest_only_adds(record: [Entry], months: Int, at: Int) {
  require record.strictly_sorted(comes_before)
  require 0 <= at < record.size and record[at].source is :occasion(_)

  claim total(record[..at + 1], months, record[at].day) <= total(record, months, record[at].day)

  if at + 1 < record.size { the_rest_only_adds(record[..record.size - 1], months, at) }
}

// A total is at its highest on the day of an offense.
pub proof fn totals_peak_at_offenses(
  record: [Entry],
  size: Int,
  months: Int,
  today: Date,
  limit: Int,
) {
  require record.strictly_sorted(comes_before), 0 <= size <= record.size, limit > 0
  require every entry in record {
    if entry.source is :occasion(_) and entry.day <= today {
      total(record, months, entry.day) < limit
    }
  }

  claim total(record[..size], months, today) < limit

  decreases size

  if size > 0 {
    last = record[size - 1]
    totals_peak_at_offenses(record, size - 1, months, today, limit)
    if last.source is :occasion(_) and last.day <= today {
      totals_only_fall(record[..size], months, last.day, today)
      the_rest_only_adds(record, months, size - 1)
    }
  }
}

// What one more offense does to each total up to its day.
pub proof fn an_offense_adds_its_points(
  before: [Entry],
  after: [Entry],
  added: Entry,
  months: Int,
  day: Date,
) {
  require before.strictly_sorted(comes_before), after.strictly_sorted(comes_before)
  require every entry: Entry { after.has(entry) == (before.has(entry) or entry == added) }
  require every entry in before { entry.day > added.day or comes_before(entry, added) }
  require added.source is :occasion(_), months >= 1, day <= added.day

  claim total(after, months, day)
    == total(before, months, day) + if day == added.day { Int(added.points) } else { 0 }

  later_entries_are_ignored(before, months, day, added.day)
  later_entries_are_ignored(after, months, day, added.day)
  same_members_sorted(up_to(after, added.day), up_to(before, added.day) + [added], comes_before)
}

proof fn no_later_total_is_higher(record: [Entry], months: Int, day: Date) {
  require record.strictly_sorted(comes_before)

  claim every later: Date {
    if day <= later {
      total(up_to(record, day), months, later) <= total(record, months, day)
    }
  } by {
    later_entries_are_ignored(record, months, day, day)
    totals_only_fall(up_to(record, day), months, day, later)
  }
}

pub proof fn totals_hold_until_an_entry_leaves(
  record: [Entry],
  months: Int,
  day: Date,
  later: Date,
) {
  require every entry in record {
    is_within(entry.day, months, day) == is_within(entry.day, months, later)
  }

  claim total(record, months, later) == total(record, months, day)
}

pub proof fn nothing_expires_before_the_next_entry(
  record: [Entry],
  months: Int,
  next: Int,
  from: Date,
) {
  require record.strictly_sorted(comes_before), 0 <= next < record.size
  require every entry in record { entry.day <= from }
  require every gone in record[..next] { calendar.whole_months(gone.day, from) >= months }

  claim every day: Date {
    if from <= day and calendar.whole_months(record[next].day, day) < months {
      total(record, months, day) == total(record, months, from)
    }
  } by {
    totals_hold_until_an_entry_leaves(record, months, from, day)
  }
}

// A course can't bank credit, so a total is that of the highest run of days at its window's end.
pub proof fn a_total_is_the_highest_run(record: [Entry], months: Int, last_day: Date) {
  require every j in 0..record.size {
    every i in 0..j {
      record[i].day < record[j].day
        or (record[i].day == record[j].day
          and (record[i].source is :course(_) or record[j].source is :occasion(_)))
    }
  }

  spec points = total(record, months, last_day)
  claim every from: Date { run(record, months, from, last_day) <= points }
  claim points == 0 or any first in record {
    first.source is :occasion(_) and run(record, months, first.day, last_day) == points
  }

  if record.last() is some(last) {
    rest = record[..record.size - 1]
    a_total_is_the_highest_run(rest, months, last_day)
  }
}
