// The warnings about pending cases, and how a case counts once it's decided.
import server/scenarios
import ./checks { check_report, drink_policy, example_policy }

const pending_cases = """
  driver,event,date,ticket,code,occasion
  Di,licensed,2010-05-01,,,
  Di,offense,2026-01-05,D1,speeding,
  Di,conviction,2026-03-02,D1,,
  Di,offense,2026-10-05,D2,phone,
  Ed,licensed,2010-05-01,,,
  Ed,offense,2026-01-05,E1,phone,
  Ed,conviction,2026-03-02,E1,,
  Ed,offense,2026-10-05,E2,phone,
  Flo,licensed,2010-05-01,,,
  Flo,offense,2026-10-05,F1,speeding,stop
  Flo,offense,2026-10-05,F2,red-light,stop
  Gus,licensed,2010-05-01,,,
  Gus,offense,2026-01-05,G1,phone,
  Gus,conviction,2026-03-02,G1,,
  Gus,offense,2026-10-05,G2,parking,
  Hal,licensed,2010-05-01,,,
  Hal,offense,2026-10-05,H1,phone,
  Hal,course,2026-11-02,,,
  Ivy,licensed,2010-05-01,,,
  Ivy,offense,2024-01-06,I1,phone,

  """

test "the table warns of pending cases that would leave a driver one ticket away" with scenarios {
  expected = """
    Licensed on 2027-01-06: 6 of 6

    Driver  License   Points  To ban  One ticket away  Pending                  Next expiration
    Ed      licensed       6       6  yes, 6+ points   1, would ban             6 on 2029-01-05
    Gus     licensed       6       6  yes, 6+ points   1, then one ticket away  6 on 2029-01-05
    Di      licensed       3       9  no               1, then one ticket away  3 on 2029-01-05
    Flo     licensed       0      12  no               2                        -
    Hal     licensed       0      12  no               1                        -
    Ivy     licensed       0      12  no               1                        -

    """
  check_report(example_policy, pending_cases, "--on 2027-01-06", expected)
}

test "a statement warns of pending cases that would leave one ticket to a ban" with scenarios {
  expected = """
    Di on 2027-01-06: licensed
    Points to a ban: 9. One ticket away: no.

    Live points in 36 months: 3, limit 12
      2026-01-05  +3  D1 speeding
    Upcoming expirations
      2029-01-05  -3

    Pending cases, which would leave the driver one ticket away if convicted
      2026-10-05  D2 phone, 6 points

    """
  check_report(example_policy, pending_cases, "--on 2027-01-06 --driver Di", expected)
}

test "each outcome counts in the table from its date" with scenarios {
  rows = """
    driver,event,date,ticket,code,occasion
    Jo,licensed,2010-05-01,,,
    Jo,offense,2025-02-03,J1,phone,
    Jo,conviction,2025-04-07,J1,,
    Jo,offense,2026-03-02,J2,phone,
    Jo,dismissal,2027-01-06,J2,,
    Kai,licensed,2010-05-01,,,
    Kai,offense,2025-02-03,K1,phone,
    Kai,conviction,2025-04-07,K1,,
    Kai,offense,2026-03-02,K2,phone,
    Kai,dismissal,2027-01-07,K2,,
    Lea,licensed,2010-05-01,,,
    Lea,offense,2025-02-03,L1,phone,
    Lea,conviction,2025-04-07,L1,,
    Lea,offense,2026-03-02,L2,phone,
    Lea,conviction,2026-09-07,L2,speeding,
    Mo,licensed,2010-05-01,,,
    Mo,offense,2025-02-03,M1,phone,
    Mo,conviction,2025-04-07,M1,,
    Mo,offense,2026-03-02,M2,phone,
    Mo,conviction,2027-01-07,M2,speeding,
    Nia,licensed,2010-05-01,,,
    Nia,offense,2025-02-03,N1,phone,
    Nia,conviction,2025-04-07,N1,,
    Nia,offense,2026-03-02,N2,speeding,
    Nia,conviction,2026-09-07,N2,phone,
    Oz,reversal,2027-01-06,O2,,
    Oz,licensed,2010-05-01,,,
    Oz,offense,2025-02-03,O1,phone,
    Oz,conviction,2025-04-07,O1,,
    Oz,offense,2026-03-02,O2,phone,
    Oz,conviction,2026-09-07,O2,,

    """
  expected = """
    Licensed on 2027-01-06: 5 of 6

    Driver  License                  Points  To ban  One ticket away  Pending       Next expiration
    Nia     banned until 2027-03-07       0      12  no               -             -
    Lea     licensed                      9       3  yes, 3+ points   -             6 on 2028-02-03
    Jo      licensed                      6       6  yes, 6+ points   -             6 on 2028-02-03
    Kai     licensed                      6       6  yes, 6+ points   1, would ban  6 on 2028-02-03
    Mo      licensed                      6       6  yes, 6+ points   1, would ban  6 on 2028-02-03
    Oz      licensed                      6       6  yes, 6+ points   -             6 on 2028-02-03

    """
  check_report(example_policy, rows, "--on 2027-01-06", expected)
}

test "an occasion carries its worst conviction that still stands" with scenarios {
  rows = """
    driver,event,date,ticket,code,occasion
    Pia,licensed,2010-05-01,,,
    Pia,offense,2025-02-03,P1,drink,stop
    Pia,offense,2025-02-03,P2,phone,stop
    Pia,conviction,2025-04-07,P2,,
    Pia,offense,2025-08-04,P3,phone,
    Pia,offense,2026-10-05,P4,speeding,
    Pia,conviction,2025-06-02,P1,speeding,
    Pia,dismissal,2025-11-03,P3,,
    Pia,reversal,2026-01-12,P2,,

    """
  expected = """
    Pia on 2027-01-06: licensed
    Points to a ban: 9. One ticket away: yes, 12+ points.

    Live points in 36 months: 3, limit 12
      2025-02-03  +3  P1 speeding
    Upcoming expirations
      2028-02-03  -3

    Pending cases, which would leave the driver one ticket away if convicted
      2026-10-05  P4 speeding, 3 points

    Closed cases
      2025-02-03  P2 phone, reversed on 2026-01-12
      2025-08-04  P3 phone, dismissed on 2025-11-03

    """
  check_report(drink_policy, rows, "--on 2027-01-06 --driver Pia", expected)
}
