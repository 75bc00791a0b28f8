// What a reversal does to the bans that have already started.
import server/scenarios
import ./checks { check_report, drink_policy }

const first_ban_appealed = """
  driver,event,date,ticket,code,occasion
  Quin,licensed,2010-05-01,,,
  Quin,offense,2021-02-01,Q1,phone,
  Quin,conviction,2021-04-05,Q1,,
  Quin,offense,2023-11-06,Q2,phone,
  Quin,conviction,2024-02-05,Q2,,
  Quin,reinstatement,2024-08-05,,,
  Quin,offense,2025-06-02,Q3,phone,
  Quin,conviction,2025-09-01,Q3,,
  Quin,offense,2026-01-05,Q4,phone,
  Quin,conviction,2026-03-02,Q4,,
  Quin,reversal,2026-11-02,Q2,,

  """

test "a reversal doesn't show on the day before it" with scenarios {
  expected = """
    Quin on 2026-11-01: banned until 2027-03-02
    Points to a ban: 12. One ticket away: yes, 12+ points.

    Live points in 36 months: 0, limit 12

    Banned from 2024-02-05 until 2024-08-05 (6 months)
    Points used in 36 months: 12, limit 12
      2021-02-01  +6  Q1 phone
      2023-11-06  +6  Q2 phone

    Banned from 2026-03-02 until 2027-03-02 (12 months)
    Points used in 36 months: 12, limit 12
      2025-06-02  +6  Q3 phone
      2026-01-05  +6  Q4 phone

    """
  check_report(drink_policy, first_ban_appealed, "--on 2026-11-01 --driver Quin", expected)
}

test "a ban that's set aside makes no other a repeat" with scenarios {
  expected = """
    Quin on 2026-11-02: not reinstated since 2026-09-02
    Points to a ban: 12. One ticket away: yes, 12+ points.

    Live points in 36 months: 0, limit 12

    Closed cases
      2023-11-06  Q2 phone, reversed on 2026-11-02

    Banned from 2026-03-02 until 2026-09-02 (6 months)
    Points used in 36 months: 12, limit 12
      2025-06-02  +6  Q3 phone
      2026-01-05  +6  Q4 phone

    Bans set aside
      from 2024-02-05, set aside on 2026-11-02

    """
  check_report(drink_policy, first_ban_appealed, "--on 2026-11-02 --driver Quin", expected)
}

test "a ban that still reaches its limit stands on its recounted lines" with scenarios {
  rows = """
    driver,event,date,ticket,code,occasion
    Rae,licensed,2010-05-01,,,
    Rae,offense,2025-01-13,R1,speeding,
    Rae,conviction,2025-03-03,R1,,
    Rae,course,2025-05-05,,,
    Rae,offense,2025-09-01,R2,phone,
    Rae,conviction,2025-11-03,R2,,
    Rae,offense,2026-04-06,R3,phone,stop
    Rae,conviction,2026-08-03,R3,,
    Rae,offense,2026-04-06,R4,drink,stop
    Rae,conviction,2026-08-03,R4,,
    Rae,reversal,2026-10-05,R4,,
    Rae,reversal,2026-12-07,R1,,

    """
  expected = """
    Rae on 2027-01-06: banned until 2027-02-03
    Points to a ban: 12. One ticket away: yes, 12+ points.

    Live points in 36 months: 0, limit 12

    Closed cases
      2025-01-13  R1 speeding, reversed on 2026-12-07
      2026-04-06  R4 drink, reversed on 2026-10-05

    Banned from 2026-08-03 until 2027-02-03 (6 months)
    Points used in 36 months: 12, limit 12
      2025-09-01  +6  R2 phone
      2026-04-06  +6  R3 phone

    """
  check_report(drink_policy, rows, "--on 2027-01-06 --driver Rae", expected)
}

test "only bans that stand count as having used points" with scenarios {
  rows = """
    driver,event,date,ticket,code,occasion
    Tia,licensed,2010-05-01,,,
    Tia,offense,2024-09-02,T1,phone,
    Tia,conviction,2024-11-04,T1,,
    Tia,offense,2025-01-13,T2,speeding,
    Tia,conviction,2025-02-10,T2,,
    Tia,offense,2025-03-01,T3,speeding,stop
    Tia,conviction,2025-04-07,T3,,
    Tia,offense,2025-03-01,T4,drink,stop
    Tia,conviction,2025-12-01,T4,,
    Tia,reinstatement,2025-10-07,,,
    Tia,offense,2026-02-09,T5,speeding,
    Tia,conviction,2026-04-20,T5,,
    Tia,reinstatement,2026-11-02,,,
    Tia,reversal,2026-12-07,T1,,

    """
  expected = """
    Tia on 2027-01-06: licensed
    Points to a ban: 6. One ticket away: yes, 6+ points.

    Live points in 36 months: 6, limit 12
      2025-01-13  +3  T2 speeding
      2025-03-01  +3  T3 speeding, T4 drink (9 already used)
    Upcoming expirations
      2028-01-13  -3
      2028-03-01  -3

    Closed cases
      2024-09-02  T1 phone, reversed on 2026-12-07

    Banned from 2026-04-20 until 2026-10-20 (6 months)
    Points used in 36 months: 12, limit 12
      2025-03-01  +9  T3 speeding, T4 drink
      2026-02-09  +3  T5 speeding

    Bans set aside
      from 2025-04-07, set aside on 2026-12-07

    """
  check_report(drink_policy, rows, "--on 2027-01-06 --driver Tia", expected)
}
