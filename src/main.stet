// points POLICY RECORDS [--on DATE] [--driver NAME]
//
// Reads the files and the clock, and prints what the library works out from them.
import cli
import io
import system
import time { Date }
import zone
import ./labels
import ./policy
import ./records
import ./report

// Shows which drivers are licensed, and how near each one is to a ban.
data Options {
  policy: cli.File,   // the point schedule, counting windows and ban lengths, as JSON
  records: cli.File,  // the licenses, offenses, decisions, courses and reinstatements, as CSV
  on: Date?,          // report as of this day, such as 2027-01-06, and not today
  driver: Text?,      // show this driver in full, with each ban and expiration
}

Options is cli.Cli {
  policy as "POLICY", records as "RECORDS", on as "--on DATE", driver as "--driver NAME"
}

// Each case holds the message for the user.
type Failure = invalid_input(Text) | unavailable(Text)

fn local_today() -> Date {
  here = zone.local(system.time_zone()) catch e { fail Failure.unavailable("{e}") }
  here.to_local(Clock.now()).date
}

fn read_file(file: cli.File) -> Text {
  io.read_text(file.path()) catch e { fail Failure.unavailable("{e}") }
}

fn make_report(options: Options) -> Text {
  policy_text = read_file(options.policy)
  records_text = read_file(options.records)
  rules = policy.parse(policy_text) catch e { fail Failure.invalid_input("in the policy: {e}") }
  drivers = records.parse(rules, records_text) catch e {
    fail Failure.invalid_input("in the records: {e}")
  }

  today = options.on else local_today()
  name = options.driver else return report.fleet(rules, drivers, today)
  driver = drivers.first_where(driver => driver.name == labels.trim(name))
    else fail Failure.invalid_input("the records have no driver named {name}")
  report.statement(rules, driver, today)
}

fn report_error(exit_code: u8, message: Str) -> u8 {
  io.report(exit_code, "points: {system.unquoted_line(message)}")
}

fn main() -> u8 {
  options = cli.read<Options>("points") catch e { return cli.report(e) }
  text = make_report(options) catch failure {
    return match failure {
      :invalid_input(message) => report_error(1, message)
      :unavailable(message) => report_error(2, message)
    }
  }

  io.with_stdout(add => add(text)) catch e { return report_error(3, "output was lost: {e}") }

  0
}
