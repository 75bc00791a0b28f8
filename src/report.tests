import ./helpers { date, header, occasion, sample_policy, ticket, veteran }
import ./history { Occasion, Offense }
import ./policy { Window }
import ./records

test "the offenses of one day are listed by ticket, whichever row came first" {
  rows = """
    driver,event,date,ticket,code,occasion
    Ann,licensed,2000-01-01,,,
    Ann,course,2026-01-01,,,
    Ann,offense,2025-01-01,T3,speeding,
    Ann,conviction,2025-02-01,T3,,
    Ann,conviction,2026-02-01,T1,,
    Ann,conviction,2026-02-01,T2,,
    """
  phone = "Ann,offense,2026-01-01,T1,phone,"
  speeding = "Ann,offense,2026-01-01,T2,speeding,"
  lines = """
      2025-01-01  +3  T3 speeding
      2026-01-01  course, 3 off
      2026-01-01  +6  T1 phone
      2026-01-01  +3  T2 speeding

    """
  offenses = each("{phone}\n{speeding}", "{speeding}\n{phone}")

  // They're live points for a veteran, and the points of a ban for a new driver.
  text = "{rows}\n{offenses}".replace("2000-01-01", each("2000-01-01", "2025-01-01"))
  [driver] = records.parse(sample_policy(), text) else panic("there's one driver")
  expect statement(sample_policy(), driver, date("2027-01-06")).contains(lines)
}

// The reader refuses a ticket that's reused, but a library's caller may not name tickets at all.
test "offenses with the same ticket are listed in one order too" {
  day = date("2026-01-01")
  phone = Occasion { day, offenses: [Offense { ticket: "T", code: "phone", points: 6 }] }
  occasions: List<Occasion> = [
    phone,
    ticket("2026-01-01", 2, ""),
    ticket("2026-01-01", 3, ""),
    ticket("2026-01-01", 2, "2026-02-01"),
    ticket("2026-01-01", 3, "2026-02-01"),
  ]
  today = date("2027-01-06")
  expect statement(sample_policy(), veteran(occasions), today)
    == statement(sample_policy(), veteran(occasions.reversed()), today)
}

test "drivers who are equally near a ban are listed by name" {
  drivers = [Driver { ..veteran([]), name: "Bo" }, veteran([])]
  lines = fleet(sample_policy(), drivers, date("2027-01-06")).lines()
  expect lines[3].starts_with("Ann ") and lines[4].starts_with("Bo ")
}

test "a statement shows each window, and the ends of periods that meet a short month" {
  rules = Policy {
    ..sample_policy(),
    windows: [
      Window { months: 6, limit: 9, new_driver_limit: 6 },
      Window { months: 36, limit: 12, new_driver_limit: 6 },
    ],
  }

  driver = veteran([
    ticket("2023-01-31", 9, "2023-08-31"),
    ticket("2023-08-31", 3, "2023-12-31"),
    ticket("2024-02-29", 3, "2024-02-29"),
  ])
  expect statement(rules, driver, date("2024-02-28")).starts_with(
    "Ann on 2024-02-28: banned until 2024-02-29\nPoints to a ban: 6. One ticket away: yes, 6+"
  )

  expected = """
    Ann on 2024-02-29: not reinstated since 2024-02-29
    Points to a ban: 6. One ticket away: yes, 6+ points.

    Live points in 36 months: 6, limit 12
      2023-08-31  +3  T speeding
      2024-02-29  +3  T speeding
    Upcoming expirations
      2026-08-31  -3
      2027-02-28  -3

    Live points in 6 months: 3, limit 9
      2024-02-29  +3  T speeding
    Upcoming expirations
      2024-08-29  -3

    Banned from 2023-08-31 until 2024-02-29 (6 months)
    Points used in 6 months: 9, limit 9
      2023-01-31  +9  T speeding

    """
  expect statement(rules, driver, date("2024-02-29")) == expected
}

test "a ban's points name only the offenses that had been convicted when it started" {
  driver = veteran([occasion("2020-01-01", [(12, "2020-02-01"), (3, "2020-03-01")])])
  expect statement(sample_policy(), driver, date("2020-04-01"))
    .ends_with("\n  2020-01-01  +12  T speeding\n")
}

test "a line says all that earlier bans took from its occasion" {
  stop = occasion("2020-01-01", [(15, "2020-02-01"), (27, "2020-03-01"), (29, "2020-04-01")])
  text = statement(sample_policy(), veteran([stop]), date("2020-04-01"))
  expect text.lines().filter(line => line.starts_with("  2020-01-01  +")) == [
    "  2020-01-01  +2  T speeding, T speeding, T speeding (27 already used)",
    "  2020-01-01  +15  T speeding",
    "  2020-01-01  +12  T speeding, T speeding (15 already used)",
  ]
}

test "points that a course took off in a ban's count are among those already used" {
  stop = occasion("2020-01-01", [(3, "2020-01-01"), (9, "2020-06-01")])
  driver = veteran([stop, ticket("2020-03-01", 12, "2020-03-01")], ["2020-02-01"])
  expect statement(sample_policy(), driver, date("2020-06-01"))
    .contains(": 6, limit 12\n  2020-01-01  +6  T speeding, T speeding (3 already used)\nUpcoming")
}

test "a pending case that would bring no ban has no warning" {
  driver = veteran([ticket("2020-01-01", 3, "")])
  today = date("2020-04-01")
  expect statement(sample_policy(), driver, today).contains("\nPending cases\n")
  expect fleet(sample_policy(), [driver], today).lines()[3].words().list()
    == ["Ann", "licensed", "0", "12", "no", "1", "-"]
}

test "a ban or points that outlast the calendar are shown with no end" {
  driver = veteran([ticket("9999-11-01", 12, "9999-12-01"), ticket("9999-12-02", 3, "9999-12-02")])
  text = statement(sample_policy(), driver, date("9999-12-31"))
  expect text.starts_with("Ann on 9999-12-31: banned until after 9999\n")
  expect text.contains("Live points in 36 months: 3,") and not text.contains("expirations")
}

// Returns Ann's statement, given all of her rows but the first license.
fn statement_from(rows: Str, day: Str) -> Text {
  text = "{header}\nAnn,licensed,2000-01-01,,,\n{rows}"
  statement(sample_policy(), records.parse(sample_policy(), text)[0], date(day))
}

test "closed cases follow the pending ones, by the offense's day and then by ticket" {
  rows = """
    Ann,offense,2020-02-01,T2,phone,
    Ann,offense,2020-02-01,T1,speeding,
    Ann,offense,2020-01-01,T3,phone,
    Ann,offense,2020-01-01,T4,parking,
    Ann,dismissal,2020-03-01,T2,,
    Ann,dismissal,2020-04-01,T1,,
    Ann,dismissal,2020-05-01,T3,,
    Ann,dismissal,2020-05-02,T4,,
    """
  ending = """
    Pending cases
      2020-01-01  T4 parking, 0 points

    Closed cases
      2020-01-01  T3 phone, dismissed on 2020-05-01
      2020-02-01  T1 speeding, dismissed on 2020-04-01
      2020-02-01  T2 phone, dismissed on 2020-03-01

    """
  expect statement_from(rows, "2020-05-01").ends_with(ending)
}

test "an offense has its conviction's code from that day on" {
  rows = "Ann,offense,2020-01-01,T1,phone,\nAnn,conviction,2020-03-01,T1,speeding,"
  expect statement_from(rows, "2020-02-29").ends_with("\n  2020-01-01  T1 phone, 6 points\n")
  expect statement_from(rows, "2020-03-01").contains("\n  2020-01-01  +3  T1 speeding\n")
}

test "a ban's line names today's convictions only once one that it named is reversed" {
  rows = """
    Ann,offense,2000-06-01,T1,phone,stop
    Ann,offense,2000-06-01,T2,phone,stop
    Ann,offense,2000-06-01,T3,speeding,stop
    Ann,offense,2000-06-01,T4,speeding,stop
    Ann,offense,2000-06-01,T5,speeding,stop
    Ann,conviction,2000-06-15,T5,,
    Ann,reversal,2000-07-01,T5,,
    Ann,conviction,2000-07-01,T1,,
    Ann,conviction,2000-08-01,T2,,
    Ann,conviction,2000-08-01,T3,,
    Ann,reversal,2000-09-01,T3,,
    Ann,reversal,2000-10-01,T1,,
    Ann,conviction,2000-11-01,T4,parking,
    """
  expect statement_from(rows, "2000-09-30").ends_with("  +6  T1 phone\n")
  expect statement_from(rows, "2000-10-01").ends_with("  +6  T2 phone\n")
  expect statement_from(rows, "2000-11-01").ends_with("  +6  T2 phone, T4 parking\n")
}

test "a reversed case is closed with its conviction's code" {
  day = each("2020-03-01", "2020-04-01")
  rows = """
    Ann,offense,2020-01-01,T1,phone,
    Ann,conviction,2020-03-01,T1,speeding,
    Ann,reversal,{day},T1,,
    """
  expect statement_from(rows, day).ends_with("\n  2020-01-01  T1 speeding, reversed on {day}\n")
}
