// What the cases in this folder share. Each runs the real main on a policy and records of its own,
// and checks all that it prints.
import server/scenarios { CommandResult, run_command }
import ../main { with_files }

pub const example_policy: Str = embed "../../example/policy.json"

// The schedule is drink 12, phone 6 and speeding 3.
pub const drink_policy =
  example_policy.replace(`"parking": 0`, `"drink": 12`).replace(`"red-light": 4, `, "")

fn check_command(policy_json: Str, rows: Str, options: Str, expected: CommandResult) {
  with_files(policy_json, rows, () => {
    expect run_command("policy records {options}") == expected
  })
}

pub fn check_report(policy_json: Str, rows: Str, options: Str, expected: Str) {
  check_command(policy_json, rows, options, CommandResult { stdout: expected })
}

// Checks that the command prints no report for 2027-01-06, and gives `message` as the reason.
pub fn check_refusal(policy_json: Str, rows: Str, message: Str) {
  refused = CommandResult { exit_code: 1, stderr: "points: {message}\n" }
  check_command(policy_json, rows, "--on 2027-01-06", refused)
}
