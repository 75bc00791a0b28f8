// Reads a fleet's records from CSV, which has one event in each row, in any order.
import csv
import time { Date }
import ./history { Driver, Occasion, Offense }
import ./policy { Policy }

type Event = licensed | offense | conviction | course | reinstatement

data Row { driver: Text, event: Event, date: Date, ticket: Text?, code: Text?, occasion: Text? }

Row is csv.Csv

// Each of these would otherwise lose points, or count them twice, with nobody noticing.
pub table Problem      | message: Str {
  missing_column       | "the header needs the columns driver, event, date, ticket, code and occasion"
  no_driver            | "the driver's name is missing"
  not_licensed         | "this driver has no `licensed` row (is the name spelled the same way?)"
  licensed_twice       | "this driver has another `licensed` row (use `reinstatement` after a ban)"
  no_ticket            | "an offense or a conviction needs a ticket"
  no_code              | "an offense needs a code"
  stray_offense_cell   | "only an offense can have a code or an occasion"
  stray_ticket         | "only an offense or a conviction can have a ticket"
  unknown_code         | "this code isn't in the policy's schedule"
  ticket_reused        | "this driver has another offense with this ticket"
  occasion_on_two_days | "this driver has an offense with this occasion on another date"
  unknown_ticket       | "this driver has no offense with this ticket"
  convicted_twice      | "this ticket has another conviction"
  convicted_too_early  | "this conviction is dated before its offense"
  course_repeated      | "this driver has another course on this date"
}

pub data InvalidRecord { line: Int, problem: Problem }

pub InvalidRecord is Shown {
  fn text(self) -> Text { "line {@line}: {@problem.message}" }
}

// A driver whose rows are being read. Tickets and occasions are named within each driver.
type Draft {
  driver: Driver,
  tickets: Map<Text, (Size, Size)> = Map(),  // The position of the occasion, and then the offense.
  occasions: Map<Text, Size> = Map(),
}

// Returns the drivers in order of their names.
pub fn parse(rules: Policy, text: Str) -> List<Driver> {
  var drafts = Map<Text, Draft>()
  for (line, row) in read_rows(text).sorted_by(((_, row)) => reading_order(row.event)) {
    add_row(edit drafts, rules, row) catch problem { fail InvalidRecord { line, problem } }
  }

  drafts.map((_, draft) => draft.driver).sorted_by(driver => driver.name[..])
}

// A row is read after any that it refers to.
table reading_order(event: Event) -> Int {
  :licensed                             => 0
  :offense or :course or :reinstatement => 1
  :conviction                           => 2
}

// Returns each row with its line number. Spreadsheets export rows of empty cells, which are
// skipped.
fn read_rows(text: Str) -> List<(Int, Row)> {
  var reader = csv.named_reader(text, ','), rows = List<(Int, Row)>()

  // Otherwise an empty file, or the wrong one, could pass for a fleet with no drivers.
  if not csv.column_names<Row>().all(column => reader.names.any(name => name.trim() == column)) {
    fail InvalidRecord { line: 1, problem: :missing_column }
  }

  while reader.next() {
    if reader.row.all(cell => cell.is_blank()) { continue }
    rows.push((reader.line, reader.decode<Row>(csv.RecordOptions { trim_cells: true })))
  }

  rows
}

fn add_row(edit drafts: Map<Text, Draft>, rules: Policy, row: Row) {
  check_cells(row)
  if row.event is :licensed {
    if drafts.has(row.driver) { fail Problem.licensed_twice }
    drafts[row.driver] = Draft { driver: Driver { name: row.driver, licensed: row.date } }
  }

  edit draft = drafts.get(row.driver) else fail Problem.not_licensed
  match row.event {
    :licensed => {}
    :offense => draft.add_offense(rules, row)
    :conviction => draft.add_conviction(row)
    :course => {
      if draft.driver.courses.has(row.date) { fail Problem.course_repeated }
      draft.driver.courses.push(row.date)
    }
    :reinstatement => draft.driver.reinstatements.push_unique(row.date)
  }
}

// A cell that would be ignored is refused. A code on a conviction, say, may be meant to change it.
fn check_cells(row: Row) {
  if row.driver.is_empty() { fail Problem.no_driver }
  if row.event is :offense { return }
  if row.code is not none or row.occasion is not none { fail Problem.stray_offense_cell }
  if row.event is not :conviction and row.ticket is not none { fail Problem.stray_ticket }
}

fn Draft.add_offense(edit self, rules: Policy, row: Row) {
  ticket = row.ticket else fail Problem.no_ticket
  code = row.code else fail Problem.no_code
  points = rules.schedule.get(code) else fail Problem.unknown_code
  if @tickets.has(ticket) { fail Problem.ticket_reused }

  next = @driver.occasions.size
  at = if row.occasion is some(name) { @occasions.get_or_insert(name, next) } else { next }
  if at == next {
    @driver.occasions.push(Occasion { day: row.date, offenses: [] })
  }

  edit occasion = @driver.occasions[at]
  if occasion.day != row.date { fail Problem.occasion_on_two_days }

  @tickets[ticket] = (at, occasion.offenses.size)
  occasion.offenses.push(Offense { ticket, code, points })
}

fn Draft.add_conviction(edit self, row: Row) {
  ticket = row.ticket else fail Problem.no_ticket
  (occasion_at, offense_at) = @tickets.get(ticket) else fail Problem.unknown_ticket
  edit occasion = @driver.occasions[occasion_at]
  if occasion.offenses[offense_at].convicted is not none { fail Problem.convicted_twice }
  if row.date < occasion.day { fail Problem.convicted_too_early }
  occasion.offenses[offense_at].convicted = row.date
}
