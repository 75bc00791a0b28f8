// Charges from one occasion that are convicted at different times, with a ban in between.
import server/scenarios
import ./checks { check_report, drink_policy }

const late_drink_charge = """
  driver,event,date,ticket,code,occasion
  Ana,licensed,2010-05-01,,,
  Ana,offense,2024-09-02,A1,phone,
  Ana,conviction,2024-11-04,A1,,
  Ana,offense,2025-01-13,A2,speeding,
  Ana,conviction,2025-02-10,A2,,
  Ana,offense,2025-03-01,A3,speeding,stop
  Ana,conviction,2025-04-07,A3,,
  Ana,offense,2025-03-01,A4,drink,stop
  Ana,conviction,2025-12-01,A4,,
  Ana,reinstatement,2025-10-07,,,

  """

test "a statement's live points say what a ban has already used" with scenarios {
  expected = """
    Ana on 2025-12-01: licensed
    Points to a ban: 3. One ticket away: yes, 3+ points.

    Live points in 36 months: 9, limit 12
      2025-03-01  +9  A3 speeding, A4 drink (3 already used)
    Upcoming expirations
      2028-03-01  -9

    Banned from 2025-04-07 until 2025-10-07 (6 months)
    Points used in 36 months: 12, limit 12
      2024-09-02  +6  A1 phone
      2025-01-13  +3  A2 speeding
      2025-03-01  +3  A3 speeding

    """
  check_report(drink_policy, late_drink_charge, "--on 2025-12-01 --driver Ana", expected)
}

test "a ban's points say what an earlier ban had already used" with scenarios {
  rows = late_drink_charge + "Ana,offense,2026-02-09,A5,speeding,\nAna,conviction,2026-04-20,A5,,\n"
  expected = """
    Ana on 2026-05-01: banned until 2027-04-20
    Points to a ban: 12. One ticket away: yes, 12+ points.

    Live points in 36 months: 0, limit 12

    Banned from 2025-04-07 until 2025-10-07 (6 months)
    Points used in 36 months: 12, limit 12
      2024-09-02  +6  A1 phone
      2025-01-13  +3  A2 speeding
      2025-03-01  +3  A3 speeding

    Banned from 2026-04-20 until 2027-04-20 (12 months)
    Points used in 36 months: 12, limit 12
      2025-03-01  +9  A3 speeding, A4 drink (3 already used)
      2026-02-09  +3  A5 speeding

    """
  check_report(drink_policy, rows, "--on 2026-05-01 --driver Ana", expected)
}

test "a stop's charges that are convicted one by one bring a further ban alone" with scenarios {
  rows = """
    driver,event,date,ticket,code,occasion
    Bo,licensed,2025-01-10,,,
    Bo,offense,2025-02-03,B1,speeding,
    Bo,conviction,2025-03-03,B1,,
    Bo,offense,2025-04-01,B2,speeding,stop
    Bo,conviction,2025-05-05,B2,,
    Bo,offense,2025-04-01,B3,phone,stop
    Bo,conviction,2025-08-04,B3,,
    Bo,offense,2025-04-01,B4,drink,stop
    Bo,conviction,2026-01-12,B4,,
    Bo,offense,2025-04-01,B5,speeding,stop
    Bo,conviction,2026-02-02,B5,,
    Bo,reinstatement,2025-11-05,,,

    """
  expected = """
    Bo on 2026-03-01: banned until 2027-01-12
    Points to a ban: 6. One ticket away: yes, 6+ points.

    Live points in 36 months: 0, limit 6

    Banned from 2025-05-05 until 2025-11-05 (6 months)
    Points used in 36 months: 6, limit 6
      2025-02-03  +3  B1 speeding
      2025-04-01  +3  B2 speeding

    Banned from 2026-01-12 until 2027-01-12 (12 months)
    Points used in 36 months: 9, limit 6
      2025-04-01  +9  B2 speeding, B3 phone, B4 drink (3 already used)

    """
  check_report(drink_policy, rows, "--on 2026-03-01 --driver Bo", expected)
}
