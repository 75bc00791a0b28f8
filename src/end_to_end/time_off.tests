// A ban that replaces others ends sooner by the days that were served under them.
import server/scenarios
import ./checks { check_report, drink_policy, example_policy }

test "freed points bring a new ban on the day of the reversal" with scenarios {
  rows = """
    driver,event,date,ticket,code,occasion
    Sam,licensed,2010-05-01,,,
    Sam,offense,2025-01-13,S1,phone,
    Sam,conviction,2025-03-03,S1,,
    Sam,offense,2026-02-02,S2,phone,
    Sam,conviction,2026-08-03,S2,,
    Sam,offense,2026-05-04,S3,phone,
    Sam,conviction,2026-09-07,S3,,
    Sam,reversal,2026-10-05,S1,,

    """
  expected = """
    Sam on 2027-01-06: banned until 2027-02-01
    Points to a ban: 12. One ticket away: yes, 12+ points.

    Live points in 36 months: 0, limit 12

    Closed cases
      2025-01-13  S1 phone, reversed on 2026-10-05

    Banned from 2026-10-05 until 2027-02-01 (6 months, 63 days already served)
    Points used in 36 months: 12, limit 12
      2026-02-02  +6  S2 phone
      2026-05-04  +6  S3 phone

    Bans set aside
      from 2026-08-03, set aside on 2026-10-05

    """
  check_report(drink_policy, rows, "--on 2027-01-06 --driver Sam", expected)
}

// Uma wins an appeal after 91 days of her ban, and is convicted again at a retrial.
const uma_retried = """
  Uma,licensed,2010-05-01,,,
  Uma,offense,2025-01-13,U1,phone,first
  Uma,conviction,2025-03-03,U1,,
  Uma,offense,2025-06-02,U2,phone,second
  Uma,conviction,2025-08-04,U2,,
  Uma,offense,2025-06-02,U3,phone,second
  Uma,conviction,2026-09-07,U3,,
  Uma,reversal,2025-11-03,U2,,
  """

// Val wins an appeal after serving all of a ban, and the points that it frees bring another.
const val_served_in_full = """
  Val,licensed,2010-05-01,,,
  Val,offense,2025-01-13,V1,phone,first
  Val,conviction,2025-03-03,V1,,
  Val,offense,2025-06-02,V2,phone,second
  Val,conviction,2025-08-04,V2,,
  Val,reinstatement,2026-03-02,,,
  Val,offense,2026-04-06,V3,phone,
  Val,conviction,2026-06-01,V3,,
  Val,reversal,2026-10-05,V1,,
  """

test "a ban after a retrial ends sooner by the days already served" with scenarios {
  rows = """
    driver,event,date,ticket,code,occasion
    {uma_retried}

    """
  expected = """
    Uma on 2026-10-01: banned until 2026-12-06
    Points to a ban: 12. One ticket away: no.

    Live points in 36 months: 0, limit 12

    Closed cases
      2025-06-02  U2 phone, reversed on 2025-11-03

    Banned from 2026-09-07 until 2026-12-06 (6 months, 91 days already served)
    Points used in 36 months: 12, limit 12
      2025-01-13  +6  U1 phone
      2025-06-02  +6  U3 phone

    Bans set aside
      from 2025-08-04, set aside on 2025-11-03

    """
  check_report(example_policy, rows, "--on 2026-10-01 --driver Uma", expected)
}

test "a ban with nothing left to serve still needs a reinstatement" with scenarios {
  rows = """
    driver,event,date,ticket,code,occasion
    {val_served_in_full}

    """
  expected = """
    Val on 2026-10-05: not reinstated since 2026-10-05
    Points to a ban: 12. One ticket away: no.

    Live points in 36 months: 0, limit 12

    Closed cases
      2025-01-13  V1 phone, reversed on 2026-10-05

    Banned from 2026-10-05 until 2026-10-05 (6 months, 184 days already served)
    Points used in 36 months: 12, limit 12
      2025-06-02  +6  V2 phone
      2026-04-06  +6  V3 phone

    Bans set aside
      from 2025-08-04, set aside on 2026-10-05

    """
  check_report(example_policy, rows, "--on 2026-10-05 --driver Val", expected)
}

test "only a ban that replaces another ends sooner in the table" with scenarios {
  rows = """
    driver,event,date,ticket,code,occasion
    {uma_retried}
    {val_served_in_full}
    Wes,licensed,2010-05-01,,,
    Wes,offense,2025-01-13,W1,phone,first
    Wes,conviction,2025-03-03,W1,,
    Wes,offense,2025-06-02,W2,phone,second
    Wes,conviction,2025-08-04,W2,,
    Wes,reinstatement,2026-03-02,,,
    Wes,offense,2026-04-06,W3,phone,
    Wes,conviction,2026-06-01,W3,,
    Wes,reinstatement,2026-10-05,,,
    Wes,reversal,2026-10-05,W1,,
    Xia,licensed,2010-05-01,,,
    Xia,offense,2025-01-13,X1,phone,first
    Xia,conviction,2025-03-03,X1,,
    Xia,offense,2025-06-02,X2,phone,second
    Xia,conviction,2025-08-04,X2,,
    Xia,offense,2025-11-03,X3,phone,
    Xia,conviction,2026-09-07,X3,,
    Xia,reversal,2025-11-03,X2,,
    Yan,licensed,2010-05-01,,,
    Yan,offense,2025-01-13,Y1,phone,first
    Yan,conviction,2025-03-03,Y1,,
    Yan,offense,2025-06-02,Y2,phone,second
    Yan,conviction,2025-08-04,Y2,,
    Yan,offense,2025-11-02,Y3,phone,
    Yan,conviction,2026-09-07,Y3,,
    Yan,reversal,2025-11-03,Y2,,
    Zed,licensed,2010-05-01,,,
    Zed,offense,2025-01-13,Z1,phone,first
    Zed,conviction,2025-03-03,Z1,,
    Zed,offense,2025-06-02,Z2,phone,second
    Zed,conviction,2025-08-04,Z2,,
    Zed,offense,2025-07-07,Z3,phone,
    Zed,conviction,2026-09-07,Z3,,
    Zed,offense,2025-07-14,Z4,phone,
    Zed,conviction,2026-09-07,Z4,,
    Zed,reversal,2025-11-03,Z1,,
    Zed,reversal,2025-11-03,Z2,,

    """
  expected = """
    Licensed on 2026-10-05: 1 of 6

    Driver  License                          Points  To ban  One ticket away  Pending  Next expiration
    Uma     banned until 2026-12-06               0      12  no               -        -
    Val     not reinstated since 2026-10-05       0      12  no               -        -
    Xia     banned until 2027-03-07               0      12  no               -        -
    Yan     banned until 2026-12-06               0      12  no               -        -
    Zed     banned until 2027-03-07               0      12  no               -        -
    Wes     licensed                              0      12  no               -        -

    """
  check_report(example_policy, rows, "--on 2026-10-05", expected)
}

test "days served add up over several appeals" with scenarios {
  rows = """
    driver,event,date,ticket,code,occasion
    Abe,licensed,2010-05-01,,,
    Abe,offense,2025-01-13,A1,phone,first
    Abe,conviction,2025-03-03,A1,,
    Abe,offense,2025-06-02,A2,phone,second
    Abe,conviction,2025-08-04,A2,,
    Abe,offense,2025-06-02,A3,phone,second
    Abe,conviction,2026-01-05,A3,,
    Abe,offense,2025-06-02,A4,phone,second
    Abe,conviction,2026-09-07,A4,,
    Abe,reversal,2025-08-05,A2,,
    Abe,reversal,2026-02-02,A3,,

    """
  expected = """
    Abe on 2026-10-01: banned until 2027-02-06
    Points to a ban: 12. One ticket away: no.

    Live points in 36 months: 0, limit 12

    Closed cases
      2025-06-02  A2 phone, reversed on 2025-08-05
      2025-06-02  A3 phone, reversed on 2026-02-02

    Banned from 2026-09-07 until 2027-02-06 (6 months, 29 days already served)
    Points used in 36 months: 12, limit 12
      2025-01-13  +6  A1 phone
      2025-06-02  +6  A4 phone

    Bans set aside
      from 2025-08-04, set aside on 2025-08-05
      from 2026-01-05, set aside on 2026-02-02

    """
  check_report(example_policy, rows, "--on 2026-10-01 --driver Abe", expected)
}

test "a ban that has been replaced gives nothing to a later one" with scenarios {
  rows = """
    driver,event,date,ticket,code,occasion
    Bea,licensed,2010-05-01,,,
    Bea,offense,2025-01-13,B1,phone,first
    Bea,conviction,2025-03-03,B1,,
    Bea,offense,2025-06-02,B2,phone,second
    Bea,conviction,2025-08-04,B2,,
    Bea,offense,2025-07-07,B3,phone,
    Bea,conviction,2025-08-05,B3,,
    Bea,offense,2025-07-14,B4,phone,
    Bea,conviction,2026-06-01,B4,,
    Bea,offense,2025-06-02,B5,phone,second
    Bea,conviction,2026-09-07,B5,,
    Bea,reinstatement,2026-02-04,,,
    Bea,reversal,2025-08-05,B2,,

    """
  expected = """
    Bea on 2026-10-01: banned until 2027-09-07
    Points to a ban: 12. One ticket away: no.

    Live points in 36 months: 0, limit 12

    Closed cases
      2025-06-02  B2 phone, reversed on 2025-08-05

    Banned from 2025-08-05 until 2026-02-04 (6 months, 1 day already served)
    Points used in 36 months: 12, limit 12
      2025-01-13  +6  B1 phone
      2025-07-07  +6  B3 phone

    Banned from 2026-09-07 until 2027-09-07 (12 months)
    Points used in 36 months: 12, limit 12
      2025-06-02  +6  B5 phone
      2025-07-14  +6  B4 phone

    Bans set aside
      from 2025-08-04, set aside on 2025-08-05

    """
  check_report(example_policy, rows, "--on 2026-10-01 --driver Bea", expected)
}

test "bans that start on one day may all replace the same one" with scenarios {
  rows = """
    driver,event,date,ticket,code,occasion
    Cal,licensed,2025-01-10,,,
    Cal,offense,2025-02-03,C1,speeding,first
    Cal,conviction,2025-03-03,C1,,
    Cal,offense,2025-06-02,C2,speeding,second
    Cal,conviction,2025-08-04,C2,,
    Cal,offense,2025-02-03,C3,phone,first
    Cal,conviction,2026-09-07,C3,,
    Cal,offense,2025-06-02,C4,phone,second
    Cal,conviction,2026-09-07,C4,,
    Cal,reversal,2025-11-03,C1,,

    """
  expected = """
    Cal on 2026-10-01: banned until 2026-12-06
    Points to a ban: 6. One ticket away: yes, 6+ points.

    Live points in 36 months: 0, limit 6

    Closed cases
      2025-02-03  C1 speeding, reversed on 2025-11-03

    Banned from 2026-09-07 until 2026-12-06 (6 months, 91 days already served)
    Points used in 36 months: 6, limit 6
      2025-02-03  +6  C3 phone

    Banned from 2026-09-07 until 2026-12-06 (6 months, 91 days already served)
    Points used in 36 months: 6, limit 6
      2025-06-02  +6  C2 speeding, C4 phone

    Bans set aside
      from 2025-08-04, set aside on 2025-11-03

    """
  check_report(example_policy, rows, "--on 2026-10-01 --driver Cal", expected)
}

test "a ban that replaces several gets only the largest figure" with scenarios {
  rows = """
    driver,event,date,ticket,code,occasion
    Dot,licensed,2010-05-01,,,
    Dot,offense,2023-01-09,D1,phone,
    Dot,conviction,2023-03-06,D1,,
    Dot,offense,2023-09-04,D2,phone,
    Dot,conviction,2024-01-08,D2,,
    Dot,reinstatement,2024-07-08,,,
    Dot,offense,2025-01-13,D3,phone,
    Dot,conviction,2025-03-03,D3,,
    Dot,offense,2025-06-02,D4,phone,
    Dot,conviction,2025-08-04,D4,,
    Dot,offense,2025-07-07,D5,phone,
    Dot,conviction,2025-09-01,D5,,
    Dot,offense,2025-07-14,D6,phone,
    Dot,conviction,2025-10-06,D6,,
    Dot,reversal,2026-03-02,D3,,
    Dot,reversal,2026-03-02,D6,,

    """
  expected = """
    Dot on 2026-04-01: banned until 2026-08-04
    Points to a ban: 12. One ticket away: no.

    Live points in 36 months: 0, limit 12

    Closed cases
      2025-01-13  D3 phone, reversed on 2026-03-02
      2025-07-14  D6 phone, reversed on 2026-03-02

    Banned from 2024-01-08 until 2024-07-08 (6 months)
    Points used in 36 months: 12, limit 12
      2023-01-09  +6  D1 phone
      2023-09-04  +6  D2 phone

    Banned from 2026-03-02 until 2026-08-04 (12 months, 210 days already served)
    Points used in 36 months: 12, limit 12
      2025-06-02  +6  D4 phone
      2025-07-07  +6  D5 phone

    Bans set aside
      from 2025-08-04, set aside on 2026-03-02
      from 2025-10-06, set aside on 2026-03-02

    """
  check_report(example_policy, rows, "--on 2026-04-01 --driver Dot", expected)
}
