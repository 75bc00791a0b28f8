// These tests run the real main on a simulated machine, with the files in example/.
import random
import server/scenarios { CommandResult, run_command, write_file }
import ./end_to_end/checks { check_report, drink_policy, example_policy }

const example_records: Str = embed "../example/records.csv"

// Runs `scene` on a machine that has the command, and two files named policy and records.
pub fn with_files(policy_json: Str, rows: Str, scene: fn()) {
  files = [("policy", policy_json), ("records", rows)]
  scenarios.run(main, autostart: false, files: files.map(x => (x.0, x.1.bytes)), scene)
}

fn with_example(scene: fn()) { with_files(example_policy, example_records, scene) }

const fleet_report = """
  Licensed on 2027-01-06: 3 of 5

  Driver  License                          Points  To ban  One ticket away  Pending       Next expiration
  Carla   banned until 2027-10-15               3       9  no               -             3 on 2029-08-21
  Dev     not reinstated since 2026-12-01       0      12  no               -             -
  Amara   licensed                             10       2  yes, 3+ points   -             6 on 2027-03-10
  Ben     licensed                              3       3  yes, 3+ points   1, would ban  3 on 2029-05-04
  Elif    licensed                              2      10  no               -             2 on 2028-02-14

  """

test "the fleet's report" with scenarios {
  with_example(() => {
    expect run_command("policy records --on 2027-01-06") == CommandResult { stdout: fleet_report }
  })
}

test "the order of the rows makes no difference" (seed: u64) {
  var lines = example_records.lines(), rng = random.new(seed)
  rng.shuffle(edit lines[1..])
  rules = policy.parse(example_policy)
  today = Date { year: 2027, month: 1, day: 6 }
  expect report.fleet(rules, records.parse(rules, lines.join("\n")), today) == fleet_report
}

test "a damaged file is read or refused, and never panics" (position: u16, new_byte: u8?) {
  var bytes = copy example_records.bytes
  index = Int(position) % bytes.size
  if new_byte is some(byte) { bytes[index] = byte } else { bytes.truncate(index) }
  rules = policy.parse(example_policy)
  drivers = records.parse(rules, bytes.utf8_lossy()) catch _ { return }
  expect report.fleet(rules, drivers, Date { year: 2027, month: 1, day: 6 }).starts_with("Licensed")
}

test "bad input prints no report, and says what's wrong" with scenarios {
  with_example(() => {
    write_file("bad", "{example_records}Elif,conviction,2026-01-01,E2,,\n")
    expect run_command("policy bad") == CommandResult {
      exit_code: 1,
      stderr: "points: in the records: line 33: this driver has no offense with this ticket\n",
    }

    expect run_command("records records") == CommandResult {
      exit_code: 1,
      stderr: "points: in the policy: must be JSON, but has a syntax error at byte 0\n",
    }

    expect run_command("policy x")
      == CommandResult { exit_code: 2, stderr: "points: \"x\": no such file or folder\n" }
    expect run_command("policy records --on 2027-02-29").exit_code == 2
  })
}

fn statement_of(name: Str, day: Str = "2027-01-06") -> Text {
  run_command("policy records --on {day} --driver {name}").stdout
}

test "a statement shows the points that each ban used, and what's left" with scenarios {
  expected = """
    Carla on 2027-01-06: banned until 2027-10-15
    Points to a ban: 9. One ticket away: no.

    Live points in 36 months: 3, limit 12
      2026-08-21  +3  C5 speeding
    Upcoming expirations
      2029-08-21  -3

    Banned from 2024-08-30 until 2025-02-28 (6 months)
    Points used in 36 months: 12, limit 12
      2023-10-05  +6  C1 phone
      2024-01-22  +6  C2 phone

    Banned from 2026-10-15 until 2027-10-15 (12 months)
    Points used in 36 months: 12, limit 12
      2025-06-12  +6  C3 phone
      2026-04-07  +6  C4 phone

    """
  with_example(() => { expect statement_of("Carla") == expected })
}

test "a statement explains occasions, courses, pending cases and reinstatements" with scenarios {
  with_example(() => {
    expect statement_of("Amara").contains("\n  2024-03-10  +6  A1 phone, A2 speeding\n")
    expect statement_of("Elif").contains("\n  2025-07-12  course, 2 off\n")
    expect statement_of("Ben")
      .ends_with("would bring a ban if convicted\n  2026-11-30  B2 speeding, 3 points\n")
    expect statement_of("Ben", "2026-02-15").starts_with("Ben on 2026-02-15: not yet licensed\n")
    expect statement_of("Dev").contains("The reinstatement on 2026-11-02 fell during a ban")
    expect run_command("policy records --driver Zed")
      == CommandResult { exit_code: 1, stderr: "points: the records have no driver named Zed\n" }
  })
}

test "a ticket's name can't send control characters to the terminal" with scenarios {
  with_example(() => {
    write_file("records", example_records.replace("B1", "B\u{1b}[2J"))
    expect statement_of("Ben").contains("B\u{fffd}[2J speeding")
  })
}

test "a driver is found with a space after the name" with scenarios {
  with_example(() => {
    expect statement_of("Carla\u{a0}").starts_with("Carla on 2027-01-06: banned")
  })
}

test "freed points bring a new ban on the day of the reversal" with scenarios {
  rows = """
    driver,event,date,ticket,code,occasion
    Sam,licensed,2010-05-01,,,
    Sam,offense,2025-01-13,S1,phone,
    Sam,conviction,2025-03-03,S1,,
    Sam,offense,2026-02-02,S2,phone,
    Sam,conviction,2026-08-03,S2,,
    Sam,offense,2026-05-04,S3,phone,
    Sam,conviction,2026-09-07,S3,,
    Sam,reversal,2026-10-05,S1,,

    """
  expected = """
    Sam on 2027-01-06: banned until 2027-02-01
    Points to a ban: 12. One ticket away: yes, 12+ points.

    Live points in 36 months: 0, limit 12

    Closed cases
      2025-01-13  S1 phone, reversed on 2026-10-05

    Banned from 2026-10-05 until 2027-02-01 (6 months, 63 days already served)
    Points used in 36 months: 12, limit 12
      2026-02-02  +6  S2 phone
      2026-05-04  +6  S3 phone

    Bans set aside
      from 2026-08-03, set aside on 2026-10-05

    """
  check_report(drink_policy, rows, "--on 2027-01-06 --driver Sam", expected)
}

test "a ban after a retrial ends sooner by the days already served" with scenarios {
  rows = """
    driver,event,date,ticket,code,occasion
    Uma,licensed,2010-05-01,,,
    Uma,offense,2025-01-13,U1,phone,first
    Uma,conviction,2025-03-03,U1,,
    Uma,offense,2025-06-02,U2,phone,second
    Uma,conviction,2025-08-04,U2,,
    Uma,offense,2025-06-02,U3,phone,second
    Uma,conviction,2026-09-07,U3,,
    Uma,reversal,2025-11-03,U2,,

    """
  expected = """
    Uma on 2026-10-01: banned until 2026-12-06
    Points to a ban: 12. One ticket away: no.

    Live points in 36 months: 0, limit 12

    Closed cases
      2025-06-02  U2 phone, reversed on 2025-11-03

    Banned from 2026-09-07 until 2026-12-06 (6 months, 91 days already served)
    Points used in 36 months: 12, limit 12
      2025-01-13  +6  U1 phone
      2025-06-02  +6  U3 phone

    Bans set aside
      from 2025-08-04, set aside on 2025-11-03

    """
  check_report(example_policy, rows, "--on 2026-10-01 --driver Uma", expected)
}

test "a ban with nothing left to serve still needs a reinstatement" with scenarios {
  rows = """
    driver,event,date,ticket,code,occasion
    Val,licensed,2010-05-01,,,
    Val,offense,2025-01-13,V1,phone,first
    Val,conviction,2025-03-03,V1,,
    Val,offense,2025-06-02,V2,phone,second
    Val,conviction,2025-08-04,V2,,
    Val,reinstatement,2026-03-02,,,
    Val,offense,2026-04-06,V3,phone,
    Val,conviction,2026-06-01,V3,,
    Val,reversal,2026-10-05,V1,,

    """
  expected = """
    Val on 2026-10-05: not reinstated since 2026-10-05
    Points to a ban: 12. One ticket away: no.

    Live points in 36 months: 0, limit 12

    Closed cases
      2025-01-13  V1 phone, reversed on 2026-10-05

    Banned from 2026-10-05 until 2026-10-05 (6 months, 184 days already served)
    Points used in 36 months: 12, limit 12
      2025-06-02  +6  V2 phone
      2026-04-06  +6  V3 phone

    Bans set aside
      from 2025-08-04, set aside on 2026-10-05

    """
  check_report(example_policy, rows, "--on 2026-10-05 --driver Val", expected)
}

test "only a ban that replaces another ends sooner in the table" with scenarios {
  rows = """
    driver,event,date,ticket,code,occasion
    Uma,licensed,2010-05-01,,,
    Uma,offense,2025-01-13,U1,phone,first
    Uma,conviction,2025-03-03,U1,,
    Uma,offense,2025-06-02,U2,phone,second
    Uma,conviction,2025-08-04,U2,,
    Uma,offense,2025-06-02,U3,phone,second
    Uma,conviction,2026-09-07,U3,,
    Uma,reversal,2025-11-03,U2,,
    Val,licensed,2010-05-01,,,
    Val,offense,2025-01-13,V1,phone,first
    Val,conviction,2025-03-03,V1,,
    Val,offense,2025-06-02,V2,phone,second
    Val,conviction,2025-08-04,V2,,
    Val,reinstatement,2026-03-02,,,
    Val,offense,2026-04-06,V3,phone,
    Val,conviction,2026-06-01,V3,,
    Val,reversal,2026-10-05,V1,,
    Wes,licensed,2010-05-01,,,
    Wes,offense,2025-01-13,W1,phone,first
    Wes,conviction,2025-03-03,W1,,
    Wes,offense,2025-06-02,W2,phone,second
    Wes,conviction,2025-08-04,W2,,
    Wes,reinstatement,2026-03-02,,,
    Wes,offense,2026-04-06,W3,phone,
    Wes,conviction,2026-06-01,W3,,
    Wes,reinstatement,2026-10-05,,,
    Wes,reversal,2026-10-05,W1,,
    Xia,licensed,2010-05-01,,,
    Xia,offense,2025-01-13,X1,phone,first
    Xia,conviction,2025-03-03,X1,,
    Xia,offense,2025-06-02,X2,phone,second
    Xia,conviction,2025-08-04,X2,,
    Xia,offense,2025-11-03,X3,phone,
    Xia,conviction,2026-09-07,X3,,
    Xia,reversal,2025-11-03,X2,,
    Yan,licensed,2010-05-01,,,
    Yan,offense,2025-01-13,Y1,phone,first
    Yan,conviction,2025-03-03,Y1,,
    Yan,offense,2025-06-02,Y2,phone,second
    Yan,conviction,2025-08-04,Y2,,
    Yan,offense,2025-11-02,Y3,phone,
    Yan,conviction,2026-09-07,Y3,,
    Yan,reversal,2025-11-03,Y2,,
    Zed,licensed,2010-05-01,,,
    Zed,offense,2025-01-13,Z1,phone,first
    Zed,conviction,2025-03-03,Z1,,
    Zed,offense,2025-06-02,Z2,phone,second
    Zed,conviction,2025-08-04,Z2,,
    Zed,offense,2025-07-07,Z3,phone,
    Zed,conviction,2026-09-07,Z3,,
    Zed,offense,2025-07-14,Z4,phone,
    Zed,conviction,2026-09-07,Z4,,
    Zed,reversal,2025-11-03,Z1,,
    Zed,reversal,2025-11-03,Z2,,

    """
  expected = """
    Licensed on 2026-10-05: 1 of 6

    Driver  License                          Points  To ban  One ticket away  Pending  Next expiration
    Uma     banned until 2026-12-06               0      12  no               -        -
    Val     not reinstated since 2026-10-05       0      12  no               -        -
    Xia     banned until 2027-03-07               0      12  no               -        -
    Yan     banned until 2026-12-06               0      12  no               -        -
    Zed     banned until 2027-03-07               0      12  no               -        -
    Wes     licensed                              0      12  no               -        -

    """
  check_report(example_policy, rows, "--on 2026-10-05", expected)
}

test "days served add up over several appeals" with scenarios {
  rows = """
    driver,event,date,ticket,code,occasion
    Abe,licensed,2010-05-01,,,
    Abe,offense,2025-01-13,A1,phone,first
    Abe,conviction,2025-03-03,A1,,
    Abe,offense,2025-06-02,A2,phone,second
    Abe,conviction,2025-08-04,A2,,
    Abe,offense,2025-06-02,A3,phone,second
    Abe,conviction,2026-01-05,A3,,
    Abe,offense,2025-06-02,A4,phone,second
    Abe,conviction,2026-09-07,A4,,
    Abe,reversal,2025-08-05,A2,,
    Abe,reversal,2026-02-02,A3,,

    """
  expected = """
    Abe on 2026-10-01: banned until 2027-02-06
    Points to a ban: 12. One ticket away: no.

    Live points in 36 months: 0, limit 12

    Closed cases
      2025-06-02  A2 phone, reversed on 2025-08-05
      2025-06-02  A3 phone, reversed on 2026-02-02

    Banned from 2026-09-07 until 2027-02-06 (6 months, 29 days already served)
    Points used in 36 months: 12, limit 12
      2025-01-13  +6  A1 phone
      2025-06-02  +6  A4 phone

    Bans set aside
      from 2025-08-04, set aside on 2025-08-05
      from 2026-01-05, set aside on 2026-02-02

    """
  check_report(example_policy, rows, "--on 2026-10-01 --driver Abe", expected)
}

test "a ban that has been replaced gives nothing to a later one" with scenarios {
  rows = """
    driver,event,date,ticket,code,occasion
    Bea,licensed,2010-05-01,,,
    Bea,offense,2025-01-13,B1,phone,first
    Bea,conviction,2025-03-03,B1,,
    Bea,offense,2025-06-02,B2,phone,second
    Bea,conviction,2025-08-04,B2,,
    Bea,offense,2025-07-07,B3,phone,
    Bea,conviction,2025-08-05,B3,,
    Bea,offense,2025-07-14,B4,phone,
    Bea,conviction,2026-06-01,B4,,
    Bea,offense,2025-06-02,B5,phone,second
    Bea,conviction,2026-09-07,B5,,
    Bea,reinstatement,2026-02-04,,,
    Bea,reversal,2025-08-05,B2,,

    """
  expected = """
    Bea on 2026-10-01: banned until 2027-09-07
    Points to a ban: 12. One ticket away: no.

    Live points in 36 months: 0, limit 12

    Closed cases
      2025-06-02  B2 phone, reversed on 2025-08-05

    Banned from 2025-08-05 until 2026-02-04 (6 months, 1 day already served)
    Points used in 36 months: 12, limit 12
      2025-01-13  +6  B1 phone
      2025-07-07  +6  B3 phone

    Banned from 2026-09-07 until 2027-09-07 (12 months)
    Points used in 36 months: 12, limit 12
      2025-06-02  +6  B5 phone
      2025-07-14  +6  B4 phone

    Bans set aside
      from 2025-08-04, set aside on 2025-08-05

    """
  check_report(example_policy, rows, "--on 2026-10-01 --driver Bea", expected)
}

test "bans that start on one day may all replace the same one" with scenarios {
  rows = """
    driver,event,date,ticket,code,occasion
    Cal,licensed,2025-01-10,,,
    Cal,offense,2025-02-03,C1,speeding,first
    Cal,conviction,2025-03-03,C1,,
    Cal,offense,2025-06-02,C2,speeding,second
    Cal,conviction,2025-08-04,C2,,
    Cal,offense,2025-02-03,C3,phone,first
    Cal,conviction,2026-09-07,C3,,
    Cal,offense,2025-06-02,C4,phone,second
    Cal,conviction,2026-09-07,C4,,
    Cal,reversal,2025-11-03,C1,,

    """
  expected = """
    Cal on 2026-10-01: banned until 2026-12-06
    Points to a ban: 6. One ticket away: yes, 6+ points.

    Live points in 36 months: 0, limit 6

    Closed cases
      2025-02-03  C1 speeding, reversed on 2025-11-03

    Banned from 2026-09-07 until 2026-12-06 (6 months, 91 days already served)
    Points used in 36 months: 6, limit 6
      2025-02-03  +6  C3 phone

    Banned from 2026-09-07 until 2026-12-06 (6 months, 91 days already served)
    Points used in 36 months: 6, limit 6
      2025-06-02  +6  C2 speeding, C4 phone

    Bans set aside
      from 2025-08-04, set aside on 2025-11-03

    """
  check_report(example_policy, rows, "--on 2026-10-01 --driver Cal", expected)
}

test "a ban that replaces several gets only the largest figure" with scenarios {
  rows = """
    driver,event,date,ticket,code,occasion
    Dot,licensed,2010-05-01,,,
    Dot,offense,2023-01-09,D1,phone,
    Dot,conviction,2023-03-06,D1,,
    Dot,offense,2023-09-04,D2,phone,
    Dot,conviction,2024-01-08,D2,,
    Dot,reinstatement,2024-07-08,,,
    Dot,offense,2025-01-13,D3,phone,
    Dot,conviction,2025-03-03,D3,,
    Dot,offense,2025-06-02,D4,phone,
    Dot,conviction,2025-08-04,D4,,
    Dot,offense,2025-07-07,D5,phone,
    Dot,conviction,2025-09-01,D5,,
    Dot,offense,2025-07-14,D6,phone,
    Dot,conviction,2025-10-06,D6,,
    Dot,reversal,2026-03-02,D3,,
    Dot,reversal,2026-03-02,D6,,

    """
  expected = """
    Dot on 2026-04-01: banned until 2026-08-04
    Points to a ban: 12. One ticket away: no.

    Live points in 36 months: 0, limit 12

    Closed cases
      2025-01-13  D3 phone, reversed on 2026-03-02
      2025-07-14  D6 phone, reversed on 2026-03-02

    Banned from 2024-01-08 until 2024-07-08 (6 months)
    Points used in 36 months: 12, limit 12
      2023-01-09  +6  D1 phone
      2023-09-04  +6  D2 phone

    Banned from 2026-03-02 until 2026-08-04 (12 months, 210 days already served)
    Points used in 36 months: 12, limit 12
      2025-06-02  +6  D4 phone
      2025-07-07  +6  D5 phone

    Bans set aside
      from 2025-08-04, set aside on 2026-03-02
      from 2025-10-06, set aside on 2026-03-02

    """
  check_report(example_policy, rows, "--on 2026-04-01 --driver Dot", expected)
}
