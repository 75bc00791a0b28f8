// When counting windows, bans and the time as a new driver begin and end.
import server/scenarios
import ./checks { check_report }

test "each window is shown, and a period ends on the last day of a short month" with scenarios {
  policy_json = """
    \{
      "schedule": \{"speeding": 3, "phone": 6, "drink": 12},
      "windows": [
        \{"months": 6, "limit": 9, "new_driver_limit": 6},
        \{"months": 36, "limit": 12, "new_driver_limit": 6}
      ],
      "new_driver_months": 24,
      "ban_months": [6, 12, 24],
      "repeat_months": 36,
      "course_points": 2
    }
    """
  rows = """
    driver,event,date,ticket,code,occasion
    Ada,licensed,2010-05-01,,,
    Ada,offense,2023-01-31,A1,phone,
    Ada,conviction,2023-03-06,A1,,
    Ada,offense,2023-07-30,A2,speeding,
    Ada,conviction,2023-08-31,A2,,
    Ada,offense,2023-10-31,A3,speeding,
    Ada,conviction,2024-01-08,A3,,
    Ada,offense,2024-02-29,A4,speeding,
    Ada,conviction,2024-02-29,A4,,

    """
  expected = """
    Ada on 2024-02-29: not reinstated since 2024-02-29
    Points to a ban: 3. One ticket away: yes, 3+ points.

    Live points in 36 months: 6, limit 12
      2023-10-31  +3  A3 speeding
      2024-02-29  +3  A4 speeding
    Upcoming expirations
      2026-10-31  -3
      2027-02-28  -3

    Live points in 6 months: 6, limit 9
      2023-10-31  +3  A3 speeding
      2024-02-29  +3  A4 speeding
    Upcoming expirations
      2024-04-30  -3
      2024-08-29  -3

    Banned from 2023-08-31 until 2024-02-29 (6 months)
    Points used in 6 months: 9, limit 9
      2023-01-31  +6  A1 phone
      2023-07-30  +3  A2 speeding

    """
  check_report(policy_json, rows, "--on 2024-02-29 --driver Ada", expected)
}

test "old bans and courses go by the defaults, and a driver is new before a license"
    with scenarios {
  policy_json = """
    \{
      "schedule": \{"speeding": 3, "phone": 6, "drink": 12},
      "windows": [\{"months": 36, "limit": 12, "new_driver_limit": 6}],
      "new_driver_months": 24,
      "ban_months": [6, 12, 24]
    }
    """
  rows = """
    driver,event,date,ticket,code,occasion
    Bob,licensed,2000-01-03,,,
    Bob,offense,2005-03-01,B2005,drink,
    Bob,conviction,2005-06-01,B2005,,
    Bob,offense,2012-03-01,B2012,drink,
    Bob,conviction,2012-06-01,B2012,,
    Bob,offense,2019-03-01,B2019,drink,
    Bob,conviction,2019-06-01,B2019,,
    Bob,offense,2026-03-01,B2026,drink,
    Bob,conviction,2026-06-01,B2026,,
    Cat,licensed,2010-05-01,,,
    Cat,offense,2026-01-05,C1,phone,
    Cat,conviction,2026-03-02,C1,,
    Cat,course,2026-06-01,,,
    Dan,licensed,2026-09-07,,,
    Dan,offense,2025-11-03,D1,phone,
    Dan,conviction,2026-01-05,D1,,
    Eve,licensed,2027-01-07,,,

    """
  expected = """
    Licensed on 2027-01-06: 2 of 4

    Driver  License                  Points  To ban  One ticket away  Pending  Next expiration
    Eve     not yet licensed              0       6  yes, 6+ points   -        -
    Bob     banned until 2028-06-01       0      12  yes, 12+ points  -        -
    Cat     licensed                      6       6  yes, 6+ points   -        6 on 2029-01-05
    Dan     licensed                      0       6  yes, 6+ points   -        -

    """
  check_report(policy_json, rows, "--on 2027-01-06", expected)
}
