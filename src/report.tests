import ./helpers { date, sample_policy, ticket, veteran }
import ./history { Occasion, Offense }
import ./records

test "the offenses of one day are listed by ticket, whichever row came first" {
  rows = """
    driver,event,date,ticket,code,occasion
    Ann,licensed,2000-01-01,,,
    Ann,course,2026-01-01,,,
    Ann,offense,2025-01-01,T3,speeding,
    Ann,conviction,2025-02-01,T3,,
    Ann,conviction,2026-02-01,T1,,
    Ann,conviction,2026-02-01,T2,,
    """
  phone = "Ann,offense,2026-01-01,T1,phone,"
  speeding = "Ann,offense,2026-01-01,T2,speeding,"
  lines = """
      2025-01-01  +3  T3 speeding
      2026-01-01  course, up to 3 off
      2026-01-01  +6  T1 phone
      2026-01-01  +3  T2 speeding

    """
  offenses = each("{phone}\n{speeding}", "{speeding}\n{phone}")

  // They're live points for a veteran, and the points of a ban for a new driver.
  text = "{rows}\n{offenses}".replace("2000-01-01", each("2000-01-01", "2025-01-01"))
  [driver] = records.parse(sample_policy(), text) else panic("there's one driver")
  expect statement(sample_policy(), driver, date("2027-01-06")).contains(lines)
}

// The reader refuses a ticket that's reused, but a library's caller may not name tickets at all.
test "offenses with the same ticket are listed in one order too" {
  day = date("2026-01-01")
  phone = Occasion { day, offenses: [Offense { ticket: "T", code: "phone", points: 6 }] }
  occasions: List<Occasion> = [
    phone,
    ticket("2026-01-01", 2, ""),
    ticket("2026-01-01", 3, ""),
    ticket("2026-01-01", 2, "2026-02-01"),
    ticket("2026-01-01", 3, "2026-02-01"),
  ]
  today = date("2027-01-06")
  expect statement(sample_policy(), veteran(occasions), today)
    == statement(sample_policy(), veteran(occasions.reversed()), today)
}

test "drivers who are equally near a ban are listed by name" {
  drivers = [Driver { ..veteran([]), name: "Bo" }, veteran([])]
  lines = fleet(sample_policy(), drivers, date("2027-01-06")).lines()
  expect lines[3].starts_with("Ann ") and lines[4].starts_with("Bo ")
}
