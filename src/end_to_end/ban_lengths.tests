// How long bans are, and which of them are repeats.
import server/scenarios
import ./checks { check_report, example_policy }

const one_hearing = """
  driver,event,date,ticket,code,occasion
  Cy,licensed,2025-01-10,,,
  Cy,offense,2025-02-03,C1,phone,
  Cy,conviction,2025-09-15,C1,,
  Cy,offense,2025-03-03,C2,phone,
  Cy,conviction,2025-09-15,C2,,
  Cy,offense,2025-04-07,C3,phone,
  Cy,conviction,2025-09-15,C3,,
  Cy,reinstatement,2026-03-16,,,
  Cy,offense,2026-06-01,C4,phone,
  Cy,conviction,2026-08-03,C4,,

  """

test "each ban from one hearing is a first ban, with a section of its own" with scenarios {
  expected = """
    Cy on 2026-04-01: licensed
    Points to a ban: 6. One ticket away: yes, 6+ points.

    Live points in 36 months: 0, limit 6

    Banned from 2025-09-15 until 2026-03-15 (6 months)
    Points used in 36 months: 6, limit 6
      2025-02-03  +6  C1 phone

    Banned from 2025-09-15 until 2026-03-15 (6 months)
    Points used in 36 months: 6, limit 6
      2025-03-03  +6  C2 phone

    Banned from 2025-09-15 until 2026-03-15 (6 months)
    Points used in 36 months: 6, limit 6
      2025-04-07  +6  C3 phone

    """
  check_report(example_policy, one_hearing, "--on 2026-04-01 --driver Cy", expected)
}

test "the ban after those of one hearing is a second ban" with scenarios {
  expected = """
    Licensed on 2026-09-01: 0 of 1

    Driver  License                  Points  To ban  One ticket away  Pending  Next expiration
    Cy      banned until 2027-08-03       0       6  yes, 6+ points   -        -

    """
  check_report(example_policy, one_hearing, "--on 2026-09-01", expected)
}
