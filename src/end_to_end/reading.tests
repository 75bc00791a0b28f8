// How the files are read: which labels are the same, and what's refused.
import server/scenarios
import ./checks { check_refusal, check_report, drink_policy, example_policy }

test "occasions that look the same are one, and one that looks empty is none" with scenarios {
  rows = """
    driver,event,date,ticket,code,occasion
    Ida,licensed,2010-05-01,,,
    Ida,offense,2026-06-01,T1,phone,A1 stop
    Ida,conviction,2026-09-07,T1,,
    Ida,offense,2026-06-01,T2,phone,A1\u{a0}stop
    Ida,conviction,2026-09-07,T2,,
    Jo,licensed,2010-05-01,,,
    Jo,offense,2026-06-01,T1,phone,Z\u{fc}rich
    Jo,conviction,2026-09-07,T1,,
    Jo,offense,2026-06-01,T2,phone,Zu\u{308}rich
    Jo,conviction,2026-09-07,T2,,
    Kit,licensed,2010-05-01,,,
    Kit,offense,2026-06-01,T1,phone,stop
    Kit,conviction,2026-09-07,T1,,
    Kit,offense,2026-06-01,T2,phone,stop\u{200e}
    Kit,conviction,2026-09-07,T2,,
    Lou,licensed,2010-05-01,,,
    Lou,offense,2026-06-01,T1,phone,\u{200e}
    Lou,conviction,2026-09-07,T1,,
    Lou,offense,2026-06-01,T2,phone,\u{200e}
    Lou,conviction,2026-09-07,T2,,
    Max,licensed,2010-05-01,,,
    Max,offense,2026-06-01,T1,phone,Stop
    Max,conviction,2026-09-07,T1,,
    Max,offense,2026-06-01,T2,phone,stop
    Max,conviction,2026-09-07,T2,,
    Ned,licensed,2010-05-01,,,
    Ned,offense,2026-06-01,T1,phone,A1 \u{200e} stop
    Ned,conviction,2026-09-07,T1,,
    Ned,offense,2026-06-01,T2,phone,A1 st\u{ad}op
    Ned,conviction,2026-09-07,T2,,

    """
  expected = """
    Licensed on 2027-01-06: 4 of 6

    Driver  License                  Points  To ban  One ticket away  Pending  Next expiration
    Lou     banned until 2027-03-07       0      12  no               -        -
    Max     banned until 2027-03-07       0      12  no               -        -
    Ida     licensed                      6       6  yes, 6+ points   -        6 on 2029-06-01
    Jo      licensed                      6       6  yes, 6+ points   -        6 on 2029-06-01
    Kit     licensed                      6       6  yes, 6+ points   -        6 on 2029-06-01
    Ned     licensed                      6       6  yes, 6+ points   -        6 on 2029-06-01

    """
  check_report(example_policy, rows, "--on 2027-01-06", expected)
}

test "a spreadsheet's export is read, without the rows that look empty" with scenarios {
  lines: List<Text> = [
    "\u{feff}occasion,note,code,ticket,date,event,driver",
    `"","a ""clean"" start",,,2010-05-01,licensed,"Lee, Ann"`,
    ",,,,,,",
    "\u{200e},,,,,,",
    "\"\",,phone,T1,2026-01-05,offense,\"Lee, Ann\u{a0}\"",
    `"",,speeding, T2 ,2026-01-05,offense,"Lee, Ann"`,
    `,,,T1,2026-03-02,conviction,"Lee, Ann"`,
    `,,,T2,2026-03-02,conviction,"Lee, Ann"`,
  ]
  expected = """
    Licensed on 2027-01-06: 1 of 1

    Driver    License   Points  To ban  One ticket away  Pending  Next expiration
    Lee, Ann  licensed       9       3  yes, 3+ points   -        9 on 2029-01-05

    """
  check_report(drink_policy, lines.join("\r\n") + "\r\n", "--on 2027-01-06", expected)
}

test "occasions that look the same are refused on two dates" with scenarios {
  rows = """
    driver,event,date,ticket,code,occasion
    Ike,licensed,2010-05-01,,,
    Ike,offense,2026-01-05,I1,phone,A1 stop
    Ike,offense,2026-01-06,I2,phone,A1\u{a0}stop

    """
  check_refusal(
    drink_policy,
    rows,
    "in the records: line 4: this driver has an offense with this occasion on another date",
  )
}

test "a misspelled rule in the policy is refused" with scenarios {
  policy_json = `{"schedule": {"speeding": 3, "phone": 6, "drink": 12}, `
    + `"windows": [{"months": 36, "limit": 12, "new_driver_limit": 6}], `
    + `"new_driver_months": 24, "ban_months": [6, 12, 24], "course_point": 2}`
    + "\n"
  rows = """
    driver,event,date,ticket,code,occasion
    Ike,licensed,2010-05-01,,,

    """
  check_refusal(
    policy_json,
    rows,
    "in the policy: line 1: course_point isn't allowed here. Did you mean course_points?",
  )
}

test "a bad reversal is refused even if it's after the report's day" with scenarios {
  rows = """
    driver,event,date,ticket,code,occasion
    Jo,licensed,2010-05-01,,,
    Jo,offense,2025-02-03,J1,phone,
    Jo,conviction,2025-04-07,J1,,
    Jo,offense,2026-03-02,J2,phone,
    Jo,dismissal,2027-01-06,J2,,
    Jo,reversal,2027-02-01,J2,,

    """
  check_refusal(
    drink_policy,
    rows,
    "in the records: line 7: this ticket has no conviction to reverse",
  )
}

const stray_quote = "a cell can't hold a line break (is there a stray quote mark?)"

test "ditto marks as occasions are refused" with scenarios {
  rows = """
    driver,event,date,ticket,code,occasion
    Al,licensed,2010-05-01,,,
    Al,offense,2026-03-02,A1,speeding,"
    Al,conviction,2026-04-06,A1,,
    Al,offense,2026-09-07,A2,drink,
    Al,conviction,2026-11-02,A2,,
    Al,offense,2026-12-07,A3,speeding,"

    """
  check_refusal(drink_policy, rows, "in the records: line 3: {stray_quote}")
}

test "ditto marks as notes are refused" with scenarios {
  rows = """
    driver,event,date,ticket,code,occasion,notes
    Al,licensed,2010-05-01,,,,
    Al,course,2020-01-06,,,,from HR
    Al,offense,2026-09-07,A1,drink,,"
    Al,conviction,2026-11-02,A1,,,"

    """
  check_refusal(drink_policy, rows, "in the records: line 4: {stray_quote}")
}
