// A ban that replaces others has no more months than the longest of them.
import server/scenarios
import ./checks { check_report, drink_policy }

test "an appeal doesn't ban a driver again for months that were all served" with scenarios {
  rows = """
    driver,event,date,ticket,code,occasion
    Bev,licensed,2010-05-01,,,
    Bev,offense,2024-01-08,B1,phone,
    Bev,conviction,2024-02-05,B1,,
    Bev,offense,2024-01-15,B2,phone,
    Bev,conviction,2024-02-05,B2,,
    Bev,reinstatement,2024-08-05,,,
    Bev,offense,2024-09-02,B3,drink,stop
    Bev,conviction,2024-10-07,B3,,
    Bev,reinstatement,2025-10-07,,,
    Bev,offense,2025-11-03,B4,phone,
    Bev,conviction,2025-12-01,B4,,
    Bev,reversal,2026-03-02,B1,,

    """
  expected = """
    Bev on 2026-03-02: banned until 2026-03-04
    Points to a ban: 12. One ticket away: yes, 12+ points.

    Live points in 36 months: 0, limit 12

    Closed cases
      2024-01-08  B1 phone, reversed on 2026-03-02

    Banned from 2024-10-07 until 2025-04-07 (6 months)
    Points used in 36 months: 12, limit 12
      2024-09-02  +12  B3 drink

    Banned from 2026-03-02 until 2026-03-04 (6 months, 182 days already served)
    Points used in 36 months: 12, limit 12
      2024-01-15  +6  B2 phone
      2025-11-03  +6  B4 phone

    Bans set aside
      from 2024-02-05, set aside on 2026-03-02

    """
  check_report(drink_policy, rows, "--on 2026-03-02 --driver Bev", expected)
}

// Five offenses that are convicted at one hearing, and so bring two first bans together. Each
// ticket begins with the driver's initial.
fn five_phones(name: Str) -> Text {
  initial = name[..1]
  """
    {name},licensed,2010-05-01,,,
    {name},offense,2026-01-05,{initial}1,phone,
    {name},conviction,2026-09-07,{initial}1,,
    {name},offense,2026-02-05,{initial}2,phone,
    {name},conviction,2026-09-07,{initial}2,,
    {name},offense,2026-03-05,{initial}3,phone,
    {name},conviction,2026-09-07,{initial}3,,
    {name},offense,2026-04-05,{initial}4,phone,
    {name},conviction,2026-09-07,{initial}4,,
    {name},offense,2026-05-05,{initial}5,phone,
    {name},conviction,2026-09-07,{initial}5,,
    """
}

test "an appeal doesn't double a first ban" with scenarios {
  rows = """
    driver,event,date,ticket,code,occasion
    {five_phones("Col")}
    Col,reversal,2026-10-05,C1,,

    """
  expected = """
    Col on 2027-01-06: banned until 2027-03-08
    Points to a ban: 12. One ticket away: yes, 12+ points.

    Live points in 36 months: 0, limit 12

    Closed cases
      2026-01-05  C1 phone, reversed on 2026-10-05

    Banned from 2026-09-07 until 2027-03-07 (6 months)
    Points used in 36 months: 12, limit 12
      2026-03-05  +6  C3 phone
      2026-04-05  +6  C4 phone

    Banned from 2026-10-05 until 2027-03-08 (6 months, 28 days already served)
    Points used in 36 months: 12, limit 12
      2026-02-05  +6  C2 phone
      2026-05-05  +6  C5 phone

    Bans set aside
      from 2026-09-07, set aside on 2026-10-05

    """
  check_report(drink_policy, rows, "--on 2027-01-06 --driver Col", expected)
}

test "a ceiling lasts through recounts, is the longest replaced, and binds no other ban"
    with scenarios {
  rows = """
    driver,event,date,ticket,code,occasion
    {five_phones("Dee")}
    Dee,offense,2026-10-12,D6,speeding,
    Dee,conviction,2026-11-02,D6,,
    Dee,reversal,2026-10-05,D1,,
    Dee,reversal,2026-12-07,D6,,
    {five_phones("Eli")}
    Eli,offense,2026-09-14,E6,drink,
    Eli,conviction,2026-10-05,E6,,
    Eli,reversal,2026-10-05,E1,,
    Fay,licensed,2010-05-01,,,
    Fay,offense,2026-01-05,F1,phone,
    Fay,conviction,2026-03-02,F1,,
    Fay,offense,2026-01-12,F2,phone,
    Fay,conviction,2026-03-02,F2,,
    Fay,offense,2026-02-02,F3,phone,
    Fay,conviction,2026-04-06,F3,,
    Fay,offense,2026-02-09,F4,phone,
    Fay,conviction,2026-04-06,F4,,
    Fay,offense,2026-02-16,F5,drink,
    Fay,conviction,2026-05-04,F5,,
    Fay,reversal,2026-11-02,F1,,
    Fay,reversal,2026-11-02,F4,,

    """
  expected = """
    Licensed on 2027-01-06: 0 of 3

    Driver  License                  Points  To ban  One ticket away  Pending  Next expiration
    Dee     banned until 2027-03-08       0      12  yes, 12+ points  -        -
    Eli     banned until 2027-10-05       0      12  yes, 12+ points  -        -
    Fay     banned until 2027-04-06       0      12  yes, 12+ points  -        -

    """
  check_report(drink_policy, rows, "--on 2027-01-06", expected)
}

test "a recount can lower a replacement's months below its ceiling" with scenarios {
  rows = """
    driver,event,date,ticket,code,occasion
    Guy,licensed,2010-05-01,,,
    Guy,offense,2024-01-08,G1,drink,
    Guy,conviction,2024-03-04,G1,,
    Guy,reinstatement,2024-09-04,,,
    Guy,offense,2025-06-02,G2,drink,stop
    Guy,conviction,2026-01-05,G2,,
    Guy,offense,2025-06-02,G3,drink,stop
    Guy,conviction,2026-09-07,G3,,
    Guy,reversal,2026-02-02,G2,,
    Guy,reversal,2026-11-02,G1,,

    """
  expected = """
    Guy on 2027-01-06: banned until 2027-02-07
    Points to a ban: 12. One ticket away: yes, 12+ points.

    Live points in 36 months: 0, limit 12

    Closed cases
      2024-01-08  G1 drink, reversed on 2026-11-02
      2025-06-02  G2 drink, reversed on 2026-02-02

    Banned from 2026-09-07 until 2027-02-07 (6 months, 28 days already served)
    Points used in 36 months: 12, limit 12
      2025-06-02  +12  G3 drink

    Bans set aside
      from 2024-03-04, set aside on 2026-11-02
      from 2026-01-05, set aside on 2026-02-02

    """
  check_report(drink_policy, rows, "--on 2027-01-06 --driver Guy", expected)
}
