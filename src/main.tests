// These tests run the real main on a simulated machine, with the files in example/. The cases
// that bring files of their own are in end_to_end/, by subject.
import random
import server/scenarios { CommandResult, run_command, write_file }
import ./end_to_end/checks { example_policy }

const example_records: Str = embed "../example/records.csv"

// Runs `scene` on a machine that has the command, and two files named policy and records.
pub fn with_files(policy_json: Str, rows: Str, scene: fn()) {
  files = [("policy", policy_json), ("records", rows)]
  scenarios.run(main, autostart: false, files: files.map(x => (x.0, x.1.bytes)), scene)
}

fn with_example(scene: fn()) { with_files(example_policy, example_records, scene) }

const fleet_report = """
  Licensed on 2027-01-06: 3 of 5

  Driver  License                          Points  To ban  One ticket away  Pending       Next expiration
  Carla   banned until 2027-10-15               3       9  no               -             3 on 2029-08-21
  Dev     not reinstated since 2026-12-01       0      12  no               -             -
  Amara   licensed                             10       2  yes, 3+ points   -             6 on 2027-03-10
  Ben     licensed                              3       3  yes, 3+ points   1, would ban  3 on 2029-05-04
  Elif    licensed                              2      10  no               -             2 on 2028-02-14

  """

test "the fleet's report" with scenarios {
  with_example(() => {
    expect run_command("policy records --on 2027-01-06") == CommandResult { stdout: fleet_report }
  })
}

test "the order of the rows makes no difference" (seed: u64) {
  var lines = example_records.lines(), rng = random.new(seed)
  rng.shuffle(edit lines[1..])
  rules = policy.parse(example_policy)
  today = Date { year: 2027, month: 1, day: 6 }
  expect report.fleet(rules, records.parse(rules, lines.join("\n")), today) == fleet_report
}

test "a damaged file is read or refused, and never panics" (position: u16, new_byte: u8?) {
  var bytes = copy example_records.bytes
  index = Int(position) % bytes.size
  if new_byte is some(byte) { bytes[index] = byte } else { bytes.truncate(index) }
  rules = policy.parse(example_policy)
  drivers = records.parse(rules, bytes.utf8_lossy()) catch _ { return }
  expect report.fleet(rules, drivers, Date { year: 2027, month: 1, day: 6 }).starts_with("Licensed")
}

test "bad input prints no report, and says what's wrong" with scenarios {
  with_example(() => {
    write_file("bad", "{example_records}Elif,conviction,2026-01-01,E2,,\n")
    expect run_command("policy bad") == CommandResult {
      exit_code: 1,
      stderr: "points: in the records: line 33: this driver has no offense with this ticket\n",
    }

    expect run_command("records records") == CommandResult {
      exit_code: 1,
      stderr: "points: in the policy: must be JSON, but has a syntax error at byte 0\n",
    }

    expect run_command("policy x")
      == CommandResult { exit_code: 2, stderr: "points: \"x\": no such file or folder\n" }
    expect run_command("policy records --on 2027-02-29").exit_code == 2
  })
}

fn statement_of(name: Str, day: Str = "2027-01-06") -> Text {
  run_command("policy records --on {day} --driver {name}").stdout
}

test "a statement shows the points that each ban used, and what's left" with scenarios {
  expected = """
    Carla on 2027-01-06: banned until 2027-10-15
    Points to a ban: 9. One ticket away: no.

    Live points in 36 months: 3, limit 12
      2026-08-21  +3  C5 speeding
    Upcoming expirations
      2029-08-21  -3

    Banned from 2024-08-30 until 2025-02-28 (6 months)
    Points used in 36 months: 12, limit 12
      2023-10-05  +6  C1 phone
      2024-01-22  +6  C2 phone

    Banned from 2026-10-15 until 2027-10-15 (12 months)
    Points used in 36 months: 12, limit 12
      2025-06-12  +6  C3 phone
      2026-04-07  +6  C4 phone

    """
  with_example(() => { expect statement_of("Carla") == expected })
}

test "a statement explains occasions, courses, pending cases and reinstatements" with scenarios {
  with_example(() => {
    expect statement_of("Amara").contains("\n  2024-03-10  +6  A1 phone, A2 speeding\n")
    expect statement_of("Elif").contains("\n  2025-07-12  course, 2 off\n")
    expect statement_of("Ben")
      .ends_with("would bring a ban if convicted\n  2026-11-30  B2 speeding, 3 points\n")
    expect statement_of("Ben", "2026-02-15").starts_with("Ben on 2026-02-15: not yet licensed\n")
    expect statement_of("Dev").contains("The reinstatement on 2026-11-02 fell during a ban")
    expect run_command("policy records --driver Zed")
      == CommandResult { exit_code: 1, stderr: "points: the records have no driver named Zed\n" }
  })
}

test "a ticket's name can't send control characters to the terminal" with scenarios {
  with_example(() => {
    write_file("records", example_records.replace("B1", "B\u{1b}[2J"))
    expect statement_of("Ben").contains("B\u{fffd}[2J speeding")
  })
}

test "a driver is found with a space after the name" with scenarios {
  with_example(() => {
    expect statement_of("Carla\u{a0}").starts_with("Carla on 2027-01-06: banned")
  })
}
