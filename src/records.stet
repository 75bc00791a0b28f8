// Reads a fleet's records from CSV, which has one event in each row, in any order.
// This file builds the drivers, from the rows that records/rows.stet reads.
part records/rows, spec/records, lemmas/records

import csv
import time { Date }
import ./history { Charge, Driver, Occasion, Offense }
import ./labels
import ./policy { Policy }

const stray_cell_message =
  "only an offense can have an occasion, and only it or a conviction a code"

// Each of these would otherwise lose points, or count them twice, with nobody noticing.
pub table Problem      | message: Str {
  missing_column       | "the header needs the columns driver, event, date, ticket, code and occasion"
  line_break           | "a cell can't hold a line break (is there a stray quote mark?)"
  no_driver            | "the driver's name is missing"
  not_licensed         | "this driver has no `licensed` row (is the name spelled the same way?)"
  licensed_twice       | "this driver has another `licensed` row (use `reinstatement` after a ban)"
  no_ticket            | "an offense, or a decision on one, needs a ticket"
  no_code              | "an offense needs a code"
  stray_occasion       | stray_cell_message
  stray_code           | stray_cell_message
  stray_ticket         | "only an offense, or a decision on one, can have a ticket"
  unknown_code         | "this code isn't in the policy's schedule"
  ticket_reused        | "this driver has another offense with this ticket"
  occasion_on_two_days | "this driver has an offense with this occasion on another date"
  unknown_ticket       | "this driver has no offense with this ticket"
  convicted_twice      | "this ticket has another conviction"
  convicted_too_early  | "this conviction is dated before its offense"
  dismissed_twice      | "this ticket has another dismissal"
  dismissed_too_early  | "this dismissal is dated before its offense"
  conviction_dismissed | "this ticket has a conviction, so it can't be dismissed"
  reversed_twice       | "this ticket has another reversal"
  reversed_too_early   | "this reversal is dated before its conviction"
  nothing_to_reverse   | "this ticket has no conviction to reverse"
  course_repeated      | "this driver has another course on this date"
}

pub data InvalidRecord { line: Int, problem: Problem }

pub InvalidRecord is Shown {
  fn text(self) -> Text { "line {@line}: {@problem.message}" }
}

// A driver whose rows are being read. Tickets and occasions are named within each driver.
type Draft {
  driver: Driver,
  tickets: Map<Text, (Size, Size)> = Map(),  // The position of the occasion, and then the offense.
  occasions: Map<Text, Size> = Map(),
}

// Returns the drivers in order of their names.
pub fn parse(rules: Policy, text: Str) -> List<Driver> { gather(rules, read_rows(text)) }

fn gather(rules: Policy, take numbered: List<(Int, Row)>) -> List<Driver> {
  spec rows = (old numbered).map(((_, row)) => row)

  // Each name is one driver, whose history is just what the rows with that name say.
  claim if succeeds {
    every row in rows {
      any driver in result { driver.name == row.driver }
    }
  }

  claim if succeeds {
    every at, driver in result {
      every other in result[..at] { other.name != driver.name }
    }
  }

  claim if succeeds {
    every driver in result { is_true_to(rules, rows, driver) }
  }

  var drafts = Map<Text, Draft>()
  numbered.sort_by(((_, row)) => reading_order(row.event))
  spec sorted = numbered
  spec var done: [Row] = []
  for at, (line, row) in take numbered {
    invariant done == sorted[..at].map(((_, each_row)) => each_row)
    invariant are_drafts_of(rules, done, drafts)

    add_row(edit drafts, rules, row, proof_only(done)) catch problem {
      fail InvalidRecord { line, problem }
    }

    spec done = done + [row]
  }

  prove every row: Row { rows.has(row) == done.has(row) }
  prove every _, draft in drafts { is_true_to(rules, rows, draft.driver) } by {
    a_draft_is_true(rules, done, draft)
    order_is_ignored(rules, done, rows, draft.driver)
  }

  drafts.map((_, draft) => draft.driver).sorted_by(driver => driver.name[..])
}

// A row is read after any that it refers to.
table reading_order(event: Event) -> Int {
  :licensed                             => 0
  :offense or :course or :reinstatement => 1
  :conviction                           => 2
  :dismissal or :reversal               => 3
}

// `done` is the rows that have been added so far, which only the proof needs.
fn add_row(edit drafts: Map<Text, Draft>, rules: Policy, row: Row, done: ProofOnly<[Row]>) {
  proved require are_drafts_of(rules, done, drafts)

  claim if succeeds { are_drafts_of(rules, done + [row], drafts) }

  check_cells(row)
  prove every name, other in drafts {
    if name != row.driver { is_draft_of(rules, done + [row], other) }
  } by {
    other_rows_are_ignored(rules, done, row, other)
  }

  if row.event is :licensed {
    if drafts.has(row.driver) { fail Problem.licensed_twice }
    drafts[row.driver] = Draft { driver: Driver { name: row.driver, licensed: row.date } }
    return
  }

  edit draft = drafts.get(row.driver) else fail Problem.not_licensed
  match row.event {
    :licensed => {}
    :offense => draft.add_offense(rules, row, done)
    :conviction | :dismissal | :reversal => draft.add_decision(rules, row, done)
    :course => {
      if draft.driver.courses.has(row.date) { fail Problem.course_repeated }
      draft.driver.courses.push(row.date)
    }
    :reinstatement => draft.driver.reinstatements.push_unique(row.date)
  }

  prove is_draft_of(rules, done + [row], draft)
}

// A cell that would be ignored is refused. A dismissal with a code, say, may be meant as a plea.
fn check_cells(row: Row) {
  if row.driver.is_empty() { fail Problem.no_driver }
  if row.event is :offense { return }
  if row.occasion is not none { fail Problem.stray_occasion }
  if row.event is not :conviction and row.code is not none { fail Problem.stray_code }
  if row.event is not (:conviction | :dismissal | :reversal) and row.ticket is not none {
    fail Problem.stray_ticket
  }
}

fn Draft.add_offense(edit self, rules: Policy, row: Row, done: ProofOnly<[Row]>) {
  proved require is_draft_of(rules, done, self)
    and row.driver == @driver.name
    and row.event is :offense

  claim @driver.name == old @driver.name
  claim if succeeds { is_draft_of(rules, done + [row], self) }

  ticket = row.ticket else fail Problem.no_ticket
  code = row.code else fail Problem.no_code
  points = rules.schedule.get(code) else fail Problem.unknown_code
  if @tickets.has(ticket) { fail Problem.ticket_reused }

  next = @driver.occasions.size
  at = if row.occasion is some(name) { @occasions.get_or_insert(name, next) } else { next }
  if at == next {
    @driver.occasions.push(Occasion { day: row.date, offenses: [] })
  }

  edit occasion = @driver.occasions[at]
  if occasion.day != row.date { fail Problem.occasion_on_two_days }

  @tickets[ticket] = (at, occasion.offenses.size)
  occasion.offenses.push(Offense { ticket, code, points })
}

fn Draft.add_decision(edit self, rules: Policy, row: Row, done: ProofOnly<[Row]>) {
  proved require is_draft_of(rules, done, self)
    and row.driver == @driver.name
    and row.event is :conviction | :dismissal | :reversal

  claim @driver.name == old @driver.name
  claim if succeeds { is_draft_of(rules, done + [row], self) }

  ticket = row.ticket else fail Problem.no_ticket
  (occasion_at, offense_at) = @tickets.get(ticket) else fail Problem.unknown_ticket
  edit occasion = @driver.occasions[occasion_at]
  match row.event {
    :conviction => convict(edit occasion, offense_at, rules, row)
    :dismissal => dismiss(edit occasion, offense_at, row.date)
    :reversal => reverse_conviction(edit occasion, offense_at, row.date)
    else => panic("the row is a decision")
  }
}

// These take the whole occasion, so that its rule on dates is proved, and isn't checked again for
// each of its offenses.
fn convict(edit occasion: Occasion, at: Size, rules: Policy, row: Row) {
  if occasion.offenses[at].convicted is not none { fail Problem.convicted_twice }
  if row.date < occasion.day { fail Problem.convicted_too_early }
  occasion.offenses[at].convicted = row.date
  if row.code is some(code) {
    points = rules.schedule.get(code) else fail Problem.unknown_code
    occasion.offenses[at].convicted_of = Charge { code, points }
  }
}

fn dismiss(edit occasion: Occasion, at: Size, day: Date) {
  if occasion.offenses[at].dismissed is not none { fail Problem.dismissed_twice }
  if occasion.offenses[at].convicted is not none { fail Problem.conviction_dismissed }
  if day < occasion.day { fail Problem.dismissed_too_early }
  occasion.offenses[at].dismissed = day
}

fn reverse_conviction(edit occasion: Occasion, at: Size, day: Date) {
  edit offense = occasion.offenses[at]
  if offense.reversed is not none { fail Problem.reversed_twice }
  convicted = offense.convicted else fail Problem.nothing_to_reverse
  if day < convicted { fail Problem.reversed_too_early }
  offense.reversed = day
}
