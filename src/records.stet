// Reads a fleet's records from CSV, which has one event in each row, in any order.
part lemmas/records

import csv
import time { Date }
import ./history { Charge, Driver, Occasion, Offense }
import ./labels
import ./policy { Policy }

type Event = licensed | offense | conviction | dismissal | reversal | course | reinstatement

data Row { driver: Text, event: Event, date: Date, ticket: Text?, code: Text?, occasion: Text? }

Row is csv.Csv

// Each of these would otherwise lose points, or count them twice, with nobody noticing.
pub table Problem      | message: Str {
  missing_column       | "the header needs the columns driver, event, date, ticket, code and occasion"
  line_break           | "a cell can't hold a line break (is there a stray quote mark?)"
  no_driver            | "the driver's name is missing"
  not_licensed         | "this driver has no `licensed` row (is the name spelled the same way?)"
  licensed_twice       | "this driver has another `licensed` row (use `reinstatement` after a ban)"
  no_ticket            | "an offense, or a decision on one, needs a ticket"
  no_code              | "an offense needs a code"
  stray_offense_cell   | "only an offense can have an occasion, and only it or a conviction a code"
  stray_ticket         | "only an offense, or a decision on one, can have a ticket"
  unknown_code         | "this code isn't in the policy's schedule"
  ticket_reused        | "this driver has another offense with this ticket"
  occasion_on_two_days | "this driver has an offense with this occasion on another date"
  unknown_ticket       | "this driver has no offense with this ticket"
  convicted_twice      | "this ticket has another conviction"
  convicted_too_early  | "this conviction is dated before its offense"
  dismissed_twice      | "this ticket has another dismissal"
  dismissed_too_early  | "this dismissal is dated before its offense"
  conviction_dismissed | "this ticket has a conviction, so it can't be dismissed"
  reversed_twice       | "this ticket has another reversal"
  reversed_too_early   | "this reversal is dated before its conviction"
  nothing_to_reverse   | "this ticket has no conviction to reverse"
  course_repeated      | "this driver has another course on this date"
}

pub data InvalidRecord { line: Int, problem: Problem }

pub InvalidRecord is Shown {
  fn text(self) -> Text { "line {@line}: {@problem.message}" }
}

// A driver whose rows are being read. Tickets and occasions are named within each driver.
type Draft {
  driver: Driver,
  tickets: Map<Text, (Size, Size)> = Map(),  // The position of the occasion, and then the offense.
  occasions: Map<Text, Size> = Map(),
}

// Returns the drivers in order of their names.
pub fn parse(rules: Policy, text: Str) -> List<Driver> { gather(rules, read_rows(text)) }

fn gather(rules: Policy, take numbered: List<(Int, Row)>) -> List<Driver> {
  spec rows = (old numbered).map(((_, row)) => row)

  // Each name is one driver, whose history is just what the rows with that name say.
  claim if succeeds {
    every row in rows {
      any driver in result { driver.name == row.driver }
    }
  }

  claim if succeeds {
    every at, driver in result {
      every other in result[..at] { other.name != driver.name }
    }
  }

  claim if succeeds {
    every driver in result { is_true_to(rules, rows, driver) }
  }

  var drafts = Map<Text, Draft>()
  numbered.sort_by(((_, row)) => reading_order(row.event))
  spec sorted = numbered
  spec var done: [Row] = []
  for at, (line, row) in take numbered {
    invariant done == sorted[..at].map(((_, each_row)) => each_row)
    invariant are_drafts_of(rules, done, drafts)

    add_row(edit drafts, rules, row, proof_only(done)) catch problem {
      fail InvalidRecord { line, problem }
    }

    spec done = done + [row]
  }

  prove every row: Row { rows.has(row) == done.has(row) }
  prove every _, draft in drafts { is_true_to(rules, rows, draft.driver) } by {
    a_draft_is_true(rules, done, draft)
    order_is_ignored(rules, done, rows, draft.driver)
  }

  drafts.map((_, draft) => draft.driver).sorted_by(driver => driver.name[..])
}

// A row is read after any that it refers to.
table reading_order(event: Event) -> Int {
  :licensed                             => 0
  :offense or :course or :reinstatement => 1
  :conviction                           => 2
  :dismissal or :reversal               => 3
}

// Returns each row with its line number. Spreadsheets export rows of empty cells, which are
// skipped.
fn read_rows(text: Str) -> List<(Int, Row)> {
  check_line_breaks(text)
  var reader = csv.named_reader(text, ','), rows = List<(Int, Row)>()

  // Otherwise an empty file, or the wrong one, could pass for a fleet with no drivers.
  if not csv.column_names<Row>().all(column => reader.names.any(name => name.trim() == column)) {
    fail InvalidRecord { line: 1, problem: :missing_column }
  }

  while reader.next() {
    if is_empty_row(reader.names, reader.row) { continue }
    row = reader.decode<Row>(csv.RecordOptions { trim_cells: true })
    rows.push((reader.line, trimmed(row)))
  }

  rows
}

// Two ditto marks are valid CSV, and make one cell of all the rows between them. This looks at each
// line alone, since the reader may only stumble many lines after a stray mark.
fn check_line_breaks(text: Str) {
  for at, line in text.lines() {
    if line.count("\"") % 2 == 0 and not line.has('\r') { continue }
    _ = csv.rows(line, ',') catch e {
      if e.kind is not :unclosed_quote { return }  // The reader will refuse it, and say why.
    }

    fail InvalidRecord { line: at + 1, problem: :line_break }
  }
}

fn is_empty_row(names: [Text], cells: [Text]) -> Bool {
  for at, cell in cells {
    if cell.is_blank() { continue }
    if names[at].trim() != "occasion" or not labels.as_seen(cell).is_empty() { return false }
  }

  true
}

// `trim_cells` only knows plain spaces and tabs.
fn trimmed(row: Row) -> Row {
  Row {
    ..row,
    driver: labels.trim(row.driver),
    ticket: trimmed_cell(row.ticket),
    code: trimmed_cell(row.code),
    occasion: trimmed_cell(row.occasion.map(name => labels.as_seen(name))),
  }
}

fn trimmed_cell(cell: Text?) -> Text? {
  label = labels.trim(try cell)
  if label.is_empty() { none } else { label }
}

// `done` is the rows that have been added so far, which only the proof needs.
fn add_row(edit drafts: Map<Text, Draft>, rules: Policy, row: Row, done: ProofOnly<[Row]>) {
  proved require are_drafts_of(rules, done, drafts)

  claim if succeeds { are_drafts_of(rules, done + [row], drafts) }

  check_cells(row)
  prove every name, other in drafts {
    if name != row.driver { is_draft_of(rules, done + [row], other) }
  } by {
    other_rows_are_ignored(rules, done, row, other)
  }

  if row.event is :licensed {
    if drafts.has(row.driver) { fail Problem.licensed_twice }
    drafts[row.driver] = Draft { driver: Driver { name: row.driver, licensed: row.date } }
    return
  }

  edit draft = drafts.get(row.driver) else fail Problem.not_licensed
  match row.event {
    :licensed => {}
    :offense => draft.add_offense(rules, row, done)
    :conviction => draft.add_conviction(rules, row, done)
    :dismissal => draft.add_dismissal(rules, row, done)
    :reversal => draft.add_reversal(rules, row, done)
    :course => {
      if draft.driver.courses.has(row.date) { fail Problem.course_repeated }
      draft.driver.courses.push(row.date)
    }
    :reinstatement => draft.driver.reinstatements.push_unique(row.date)
  }

  prove is_draft_of(rules, done + [row], draft)
}

// A cell that would be ignored is refused. A dismissal with a code, say, may be meant as a plea.
fn check_cells(row: Row) {
  if row.driver.is_empty() { fail Problem.no_driver }
  if row.event is :offense { return }
  if row.occasion is not none { fail Problem.stray_offense_cell }
  if row.event is not :conviction and row.code is not none { fail Problem.stray_offense_cell }
  if row.event is not (:conviction | :dismissal | :reversal) and row.ticket is not none {
    fail Problem.stray_ticket
  }
}

fn Draft.add_offense(edit self, rules: Policy, row: Row, done: ProofOnly<[Row]>) {
  proved require is_draft_of(rules, done, self)
    and row.driver == @driver.name
    and row.event is :offense

  claim @driver.name == old @driver.name
  claim if succeeds { is_draft_of(rules, done + [row], self) }

  ticket = row.ticket else fail Problem.no_ticket
  code = row.code else fail Problem.no_code
  points = rules.schedule.get(code) else fail Problem.unknown_code
  if @tickets.has(ticket) { fail Problem.ticket_reused }

  next = @driver.occasions.size
  at = if row.occasion is some(name) { @occasions.get_or_insert(name, next) } else { next }
  if at == next {
    @driver.occasions.push(Occasion { day: row.date, offenses: [] })
  }

  edit occasion = @driver.occasions[at]
  if occasion.day != row.date { fail Problem.occasion_on_two_days }

  @tickets[ticket] = (at, occasion.offenses.size)
  occasion.offenses.push(Offense { ticket, code, points })
}

// Returns the position of the offense that a decision is about.
fn Draft.place_of(self, row: Row) -> (Size, Size) {
  ticket = row.ticket else fail Problem.no_ticket
  @tickets.get(ticket) else fail Problem.unknown_ticket
}

fn Draft.add_conviction(edit self, rules: Policy, row: Row, done: ProofOnly<[Row]>) {
  proved require is_draft_of(rules, done, self)
    and row.driver == @driver.name
    and row.event is :conviction

  claim @driver.name == old @driver.name
  claim if succeeds { is_draft_of(rules, done + [row], self) }

  (occasion_at, offense_at) = @place_of(row)
  edit occasion = @driver.occasions[occasion_at]
  if occasion.offenses[offense_at].convicted is not none { fail Problem.convicted_twice }
  if row.date < occasion.day { fail Problem.convicted_too_early }
  occasion.offenses[offense_at].convicted = row.date
  if row.code is some(code) {
    points = rules.schedule.get(code) else fail Problem.unknown_code
    occasion.offenses[offense_at].convicted_of = Charge { code, points }
  }
}

fn Draft.add_dismissal(edit self, rules: Policy, row: Row, done: ProofOnly<[Row]>) {
  proved require is_draft_of(rules, done, self)
    and row.driver == @driver.name
    and row.event is :dismissal

  claim @driver.name == old @driver.name
  claim if succeeds { is_draft_of(rules, done + [row], self) }

  (occasion_at, offense_at) = @place_of(row)
  edit occasion = @driver.occasions[occasion_at]
  if occasion.offenses[offense_at].dismissed is not none { fail Problem.dismissed_twice }
  if occasion.offenses[offense_at].convicted is not none { fail Problem.conviction_dismissed }
  if row.date < occasion.day { fail Problem.dismissed_too_early }
  occasion.offenses[offense_at].dismissed = row.date
}

fn Draft.add_reversal(edit self, rules: Policy, row: Row, done: ProofOnly<[Row]>) {
  proved require is_draft_of(rules, done, self)
    and row.driver == @driver.name
    and row.event is :reversal

  claim @driver.name == old @driver.name
  claim if succeeds { is_draft_of(rules, done + [row], self) }

  (occasion_at, offense_at) = @place_of(row)
  edit offense = @driver.occasions[occasion_at].offenses[offense_at]
  if offense.reversed is not none { fail Problem.reversed_twice }
  convicted = offense.convicted else fail Problem.nothing_to_reverse
  if row.date < convicted { fail Problem.reversed_too_early }
  offense.reversed = row.date
}

// The driver has all that the rows say about them and nothing else, with each ticket in one place.
spec fn is_true_to(rules: Policy, rows: [Row], driver: Driver) -> Bool {
  nothing_is_lost(rules, rows, driver)
    and nothing_is_invented(rows, driver)
    and tickets_are_unique(driver)
    and occasions_are_as_named(rows, driver)
}

spec fn nothing_is_lost(rules: Policy, rows: [Row], driver: Driver) -> Bool {
  every row in rows {
    row.driver != driver.name or match row.event {
      :licensed => driver.licensed == row.date
      :course => driver.courses.has(row.date)
      :reinstatement => driver.reinstatements.has(row.date)
      :offense => any occasion in driver.occasions {
        occasion.day == row.date
          and any offense in occasion.offenses { is_offense_of(rules, row, offense) }
      }
      :conviction | :dismissal | :reversal => any occasion in driver.occasions {
        any offense in occasion.offenses {
          row.ticket == offense.ticket and is_decision_on(rules, row, offense)
        }
      }
    }
  }
}

spec fn is_offense_of(rules: Policy, row: Row, offense: Offense) -> Bool {
  row.ticket == offense.ticket
    and row.code == offense.code
    and rules.schedule.get(offense.code) == offense.points
}

spec fn is_decision_on(rules: Policy, row: Row, offense: Offense) -> Bool {
  match row.event {
    :conviction => offense.convicted == row.date
      and if offense.convicted_of is some(charge) {
        row.code == charge.code and rules.schedule.get(charge.code) == charge.points
      } else {
        row.code is none
      }
    :dismissal => offense.dismissed == row.date
    :reversal => offense.reversed == row.date
    else => false
  }
}

spec fn nothing_is_invented(rows: [Row], driver: Driver) -> Bool {
  has_day(rows, driver.name, :licensed, driver.licensed)
    and every at, day in driver.courses {
      has_day(rows, driver.name, :course, day) and not driver.courses[..at].has(day)
    }
    and every day in driver.reinstatements { has_day(rows, driver.name, :reinstatement, day) }
    and every occasion in driver.occasions {
      every offense in occasion.offenses {
        has_ticket(rows, driver.name, :offense, offense.ticket)
          and (offense.convicted is none
            or has_ticket(rows, driver.name, :conviction, offense.ticket))
          and (offense.dismissed is none
            or has_ticket(rows, driver.name, :dismissal, offense.ticket))
          and (offense.reversed is none or has_ticket(rows, driver.name, :reversal, offense.ticket))
      }
    }
}

spec fn has_day(rows: [Row], name: Str, event: Event, day: Date) -> Bool {
  any row in rows {
    row.driver == name and row.event == event and row.date == day
  }
}

spec fn has_ticket(rows: [Row], name: Str, event: Event, ticket: Str) -> Bool {
  any row in rows {
    row.driver == name and row.event == event and row.ticket == ticket
  }
}

spec fn tickets_are_unique(driver: Driver) -> Bool {
  every i, first in driver.occasions {
    every j, second in driver.occasions {
      every k, a in first.offenses {
        every l, b in second.offenses { a.ticket != b.ticket or (i == j and k == l) }
      }
    }
  }
}

// Two offenses are together exactly when their rows name the same occasion.
spec fn occasions_are_as_named(rows: [Row], driver: Driver) -> Bool {
  every a in rows {
    every b in rows {
      if is_offense_by(a, driver.name) and is_offense_by(b, driver.name) and a.ticket != b.ticket {
        (a.occasion is not none and a.occasion == b.occasion) == any occasion in driver.occasions {
          occasion.offenses.any(offense => a.ticket == offense.ticket)
            and occasion.offenses.any(offense => b.ticket == offense.ticket)
        }
      }
    }
  }
}

spec fn is_offense_by(row: Row, name: Str) -> Bool { row.driver == name and row.event is :offense }
