// Recounts in which a reversal has freed a course's credit.
import server/scenarios
import ./checks { check_report, drink_policy }

test "a ban is set aside if freed course credit takes it below its limit" with scenarios {
  rows = """
    driver,event,date,ticket,code,occasion
    Gil,licensed,2010-05-01,,,
    Gil,offense,2026-01-12,G1,phone,
    Gil,conviction,2026-02-09,G1,,
    Gil,course,2026-02-02,,,
    Gil,offense,2026-03-02,G2,drink,
    Gil,conviction,2026-04-06,G2,,
    Gil,offense,2026-01-19,G3,phone,
    Gil,conviction,2026-09-07,G3,,
    Gil,reinstatement,2026-10-06,,,
    Gil,offense,2026-03-16,G4,phone,
    Gil,conviction,2026-09-07,G4,,
    Gil,reversal,2026-11-02,G1,,

    """
  expected = """
    Gil on 2027-01-06: licensed
    Points to a ban: 2. One ticket away: yes, 3+ points.

    Live points in 36 months: 10, limit 12
      2026-01-19  +6  G3 phone
      2026-02-02  course, 2 off
      2026-03-16  +6  G4 phone
    Upcoming expirations
      2029-01-19  -4
      2029-03-16  -6

    Closed cases
      2026-01-12  G1 phone, reversed on 2026-11-02

    Banned from 2026-04-06 until 2026-10-06 (6 months)
    Points used in 36 months: 12, limit 12
      2026-03-02  +12  G2 drink

    Bans set aside
      from 2026-09-07, set aside on 2026-11-02

    """
  check_report(drink_policy, rows, "--on 2027-01-06 --driver Gil", expected)
}

test "a ban that stands despite freed credit uses none of it" with scenarios {
  rows = """
    driver,event,date,ticket,code,occasion
    Hob,licensed,2010-05-01,,,
    Hob,offense,2026-01-12,H1,phone,
    Hob,conviction,2026-02-09,H1,,
    Hob,course,2026-02-02,,,
    Hob,offense,2026-03-02,H2,drink,
    Hob,conviction,2026-04-06,H2,,
    Hob,offense,2026-01-19,H3,phone,
    Hob,conviction,2026-09-07,H3,,
    Hob,reinstatement,2026-10-06,,,
    Hob,offense,2026-03-16,H4,drink,
    Hob,conviction,2026-09-07,H4,,
    Hob,offense,2026-01-26,H5,speeding,
    Hob,conviction,2026-12-07,H5,,
    Hob,reversal,2026-11-02,H1,,

    """
  expected = """
    Hob on 2027-01-06: banned until 2027-09-07
    Points to a ban: 11. One ticket away: yes, 12+ points.
    The reinstatement on 2026-10-06 fell during a ban, and has no effect.

    Live points in 36 months: 1, limit 12
      2026-01-26  +3  H5 speeding
      2026-02-02  course, 2 off
    Upcoming expirations
      2029-01-26  -1

    Closed cases
      2026-01-12  H1 phone, reversed on 2026-11-02

    Banned from 2026-04-06 until 2026-10-06 (6 months)
    Points used in 36 months: 12, limit 12
      2026-03-02  +12  H2 drink

    Banned from 2026-09-07 until 2027-09-07 (12 months)
    Points used in 36 months: 18, limit 12
      2026-01-19  +6  H3 phone
      2026-03-16  +12  H4 drink

    """
  check_report(drink_policy, rows, "--on 2027-01-06 --driver Hob", expected)
}

// The appeal of 2026-07-06 cuts Flo's second ban to its limit, and sets aside the third, which held
// the course's credit.
const credit_held_by_a_later_ban = """
  driver,event,date,ticket,code,occasion
  Flo,licensed,2010-05-01,,,
  Flo,offense,2026-01-05,F1,phone,
  Flo,conviction,2026-03-09,F1,,
  Flo,course,2026-02-02,,,
  Flo,offense,2026-03-02,F2,drink,
  Flo,conviction,2026-03-09,F2,,
  Flo,offense,2026-01-12,F3,phone,
  Flo,conviction,2026-04-06,F3,,
  Flo,offense,2026-03-16,F4,drink,stop
  Flo,conviction,2026-04-06,F4,,
  Flo,offense,2026-03-16,F5,phone,stop
  Flo,conviction,2026-04-06,F5,,
  Flo,offense,2026-01-19,F6,speeding,
  Flo,conviction,2026-06-01,F6,,
  Flo,offense,2026-03-23,F7,drink,
  Flo,conviction,2026-06-01,F7,,
  Flo,reversal,2026-05-04,F1,,
  Flo,reversal,2026-07-06,F4,,
  Flo,reversal,2026-07-06,F7,,
  Flo,reversal,2026-08-03,F6,,

  """

test "a ban stands if a later one held the credit at its turn" with scenarios {
  expected = """
    Flo on 2026-08-02: banned until 2027-04-06
    Points to a ban: 11. One ticket away: yes, 12+ points.

    Live points in 36 months: 1, limit 12
      2026-01-19  +3  F6 speeding
      2026-02-02  course, 2 off
    Upcoming expirations
      2029-01-19  -1

    Closed cases
      2026-01-05  F1 phone, reversed on 2026-05-04
      2026-03-16  F4 drink, reversed on 2026-07-06
      2026-03-23  F7 drink, reversed on 2026-07-06

    Banned from 2026-03-09 until 2026-09-09 (6 months)
    Points used in 36 months: 12, limit 12
      2026-03-02  +12  F2 drink

    Banned from 2026-04-06 until 2027-04-06 (12 months)
    Points used in 36 months: 12, limit 12
      2026-01-12  +6  F3 phone
      2026-03-16  +6  F5 phone

    Bans set aside
      from 2026-06-01, set aside on 2026-07-06

    """
  check_report(drink_policy, credit_held_by_a_later_ban, "--on 2026-08-02 --driver Flo", expected)
}

test "that credit sets the ban aside at the driver's next reversal" with scenarios {
  expected = """
    Flo on 2026-08-03: banned until 2026-09-09
    Points to a ban: 2. One ticket away: yes, 3+ points.

    Live points in 36 months: 10, limit 12
      2026-01-12  +6  F3 phone
      2026-02-02  course, 2 off
      2026-03-16  +6  F5 phone
    Upcoming expirations
      2029-01-12  -4
      2029-03-16  -6

    Closed cases
      2026-01-05  F1 phone, reversed on 2026-05-04
      2026-01-19  F6 speeding, reversed on 2026-08-03
      2026-03-16  F4 drink, reversed on 2026-07-06
      2026-03-23  F7 drink, reversed on 2026-07-06

    Banned from 2026-03-09 until 2026-09-09 (6 months)
    Points used in 36 months: 12, limit 12
      2026-03-02  +12  F2 drink

    Bans set aside
      from 2026-04-06, set aside on 2026-08-03
      from 2026-06-01, set aside on 2026-07-06

    """
  check_report(drink_policy, credit_held_by_a_later_ban, "--on 2026-08-03 --driver Flo", expected)
}
