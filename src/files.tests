// Writes random fleets out as records, and checks what's read back from them and what's printed.
import random { Rng }
import unicode
import ./helpers { header, refusal }
import ./history { Driver, Occasion }
import ./records
import ./report
import ./worlds { World, random_fleet }

const empty_row = ",,,,,"

// Every driver uses the same names for tickets and occasions. A lone offense may have no occasion.
fn rows_of(world: World, edit rng: Rng) -> List<Text> {
  name = world.name
  var rows: List<Text> = ["{name},licensed,{world.date(world.licensed)},,,"]
  for ticket in world.tickets {
    is_alone = world.tickets.count(other => other.stop == ticket.stop) == 1
    occasion = if is_alone and rng.below(4) > 0 { "" } else { "T{ticket.stop}" }
    rows.push("{name},offense,{world.date(ticket.happened)},{ticket.name},{ticket.code},{occasion}")
    if ticket.convicted is some(tick) {
      rows.push("{name},conviction,{world.date(tick)},{ticket.name},{ticket.plea else ""},")
    }

    if ticket.dismissed is some(tick) {
      rows.push("{name},dismissal,{world.date(tick)},{ticket.name},,")
    }

    if ticket.reversed is some(tick) {
      rows.push("{name},reversal,{world.date(tick)},{ticket.name},,")
    }
  }

  rows
    + world.courses.map(tick => "{name},course,{world.date(tick)},,,")
    + world.reinstatements.map(tick => "{name},reinstatement,{world.date(tick)},,,")
}

fn shuffled_rows(fleet: [World], edit rng: Rng) -> List<Text> {
  var rows = List<Text>()
  for world in fleet { rows += rows_of(world, edit rng) }
  rng.shuffle(edit rows)
  rows
}

fn file_of(rows: [Text]) -> Text { "{header}\n{rows.join("\n")}" }

fn read(fleet: [World], rows: [Text]) -> List<Driver> {
  records.parse(fleet[0].rules, file_of(rows))
}

// Sorts each of a driver's lists, so that two drivers can be compared.
fn in_order(driver: Driver) -> Driver {
  occasions = driver.occasions.map(occasion => Occasion {
    day: occasion.day,
    offenses: occasion.offenses.sorted_by(offense => offense.ticket[..]),
  })

  Driver {
    ..driver,
    occasions: occasions.sorted_by(occasion => occasion.offenses[0].ticket[..]),
    courses: driver.courses.sorted(),
    reinstatements: driver.reinstatements.sorted(),
  }
}

// A reinstatement that's entered twice is read once.
fn expected_driver(world: World) -> Driver {
  in_order(World { ..world, reinstatements: Set.of(world.reinstatements).keys() }.driver())
}

test "a fleet's rows are read back as its occasions, points and dates" (seed: u64) {
  fleet = random_fleet(seed)
  var rng = random.new(seed)
  drivers = read(fleet, shuffled_rows(fleet, edit rng))
  expect drivers.map(driver => in_order(driver)) == fleet.map(world => expected_driver(world))
}

// Every character that std calls blank, and that a cell may hold. None is above U+FFFF.
const blanks: List<Char> = List
  .filled_by(0x10000, code => Char.of(u32(code)))
  .filter_map(c => c)
  .filter(c => "{c}".is_blank() and c is not ('\n' | '\r'))

fn padding(edit rng: Rng) -> Text {
  List.filled_by(rng.below(3), _ => "{blanks[rng.below(blanks.size)]}").join("")
}

// Pads every cell but the event and the date, including those that are empty.
fn padded(row: Str, edit rng: Rng) -> Text {
  var cells = List<Text>()
  for at, cell in row.split(',').list() {
    cells.push(if at is 1 | 2 { cell } else { "\"{padding(edit rng)}{cell}{padding(edit rng)}\"" })
  }

  cells.join(",")
}

test "no kind of space around a name, a ticket, a code or an occasion changes what's read" (
  seed: u64,
) {
  fleet = random_fleet(seed)
  var rng = random.new(seed)
  rows = shuffled_rows(fleet, edit rng)
  expect read(fleet, rows.map(row => padded(row, edit rng))) == read(fleet, rows)
}

// The ranges of Unicode's Default_Ignorable_Code_Point.
const invisible: List<(Int, Int)> = [
  (0xad, 0xad),
  (0x34f, 0x34f),
  (0x61c, 0x61c),
  (0x115f, 0x1160),
  (0x17b4, 0x17b5),
  (0x180b, 0x180f),
  (0x200b, 0x200f),
  (0x202a, 0x202e),
  (0x2060, 0x206f),
  (0x3164, 0x3164),
  (0xfe00, 0xfe0f),
  (0xfeff, 0xfeff),
  (0xffa0, 0xffa0),
  (0xfff0, 0xfff8),
  (0x1bca0, 0x1bca3),
  (0x1d173, 0x1d17a),
  (0xe0000, 0xe0fff),
]

fn perhaps_invisible(edit rng: Rng) -> Text {
  if rng.below(3) > 0 { return "" }
  (first, last) = invisible[rng.below(invisible.size)]
  "{Char.of(u32(first + rng.below(last - first + 1))) else panic("it's a character")}"
}

fn some_spaces(edit rng: Rng) -> Text {
  spaces = blanks.filter(c => c.is_space())
  List
    .filled_by(
      1 + rng.below(3),
      _ => "{spaces[rng.below(spaces.size)]}{perhaps_invisible(edit rng)}",
    )
    .join("")
}

// Writes a label in one of the many ways that look the same.
fn disguised(label: Str, edit rng: Rng) -> Text {
  var written = padding(edit rng) + perhaps_invisible(edit rng)
  for letter in label.chars {
    for c in (if rng.below(2) == 0 { unicode.nfd("{letter}") } else { "{letter}" }).chars {
      written += if c == ' ' { some_spaces(edit rng) } else { "{c}{perhaps_invisible(edit rng)}" }
    }
  }

  written + padding(edit rng)
}

// One for each of a driver's stops. They're nearly alike, but no two are the same.
const places: List<Text> = [
  "A1 Zürich",
  "a1 Zürich",
  "A1Zürich",
  "A1 Zurich",
  "A 1 Zürich",
  "A1 Zúrich",
  "A1-Zürich",
  "\u{410}1 Zürich",
  "A\u{b9} Zürich",
  "\u{ff21}1 Zürich",
  "Vi\u{1ec7}t",
  "\u{c11c}\u{c6b8}",
]

// Gives a row's occasion, which may be empty, the name of a place in disguise.
fn with_disguised_occasion(row: Str, edit rng: Rng) -> Text {
  (rest, some(occasion)) = row.cut_last(',') else panic("it has cells")
  stop = occasion.trim_prefix("T").to_int()
  "{rest},{disguised(if stop is some(at) { places[at] } else { "" }, edit rng)}"
}

test "occasions are one just when they look the same, and are none if they look empty" (seed: u64) {
  fleet = random_fleet(seed)
  var rng = random.new(seed)
  rows = shuffled_rows(fleet, edit rng) + [empty_row]
  expect read(fleet, rows.map(row => with_disguised_occasion(row, edit rng))) == read(fleet, rows)
}

test "the order of the rows shows in neither the table nor any statement" (seed: u64) {
  fleet = random_fleet(seed)
  var rng = random.new(seed)
  drivers = read(fleet, shuffled_rows(fleet, edit rng))
  expected = fleet.map(world => expected_driver(world))
  rules = fleet[0].rules
  for now in 0..=fleet[0].timeline.last_tick by 5 {
    today = fleet[0].date(now)
    expect report.fleet(rules, drivers, today) == report.fleet(rules, expected.reversed(), today)
    for at, driver in drivers {
      expect report.statement(rules, driver, today) == report.statement(rules, expected[at], today)
    }
  }
}

test "a row that's entered twice is refused, unless it's a reinstatement" (seed: u64) {
  fleet = random_fleet(seed)
  var rng = random.new(seed)
  var rows = shuffled_rows(fleet, edit rng)
  repeated = rows[rng.below(rows.size)]
  rows.insert(rng.below(rows.size + 1), repeated)
  if repeated.contains("reinstatement") {
    expect read(fleet, rows).map(driver => in_order(driver))
      == fleet.map(world => expected_driver(world))
  } else {
    last = rows.find_last_where(row => row == repeated) else panic("it was inserted")
    expect refusal(fleet[0].rules, file_of(rows)).starts_with("line {last + 2}: ")
  }
}

test "rows that are dated later change nothing that's printed for a day" (seed: u64) {
  fleet = random_fleet(seed)
  var rng = random.new(seed)
  rows = shuffled_rows(fleet, edit rng)
  drivers = read(fleet, rows)
  rules = fleet[0].rules
  for now in 0..=fleet[0].timeline.last_tick by 5 {
    today = fleet[0].date(now)
    known = read(fleet, rows.filter(row => {
      cells = row.split(',').list()
      cells[1] == "licensed" or cells[2] <= "{today}"
    }))

    expect report.fleet(rules, drivers, today) == report.fleet(rules, known, today)
    for at, driver in drivers {
      expect report.statement(rules, driver, today) == report.statement(rules, known[at], today)
    }
  }
}

test "every line of points names convictions that stand, and that cover it" (seed: u64) {
  world = worlds.random_world_of_appeals(seed)
  for now in 0..=world.timeline.last_tick by 5 {
    for line in report.statement(world.rules, world.driver(), world.date(now)).lines() {
      points = line.cut_text("  +").1 else continue
      used = line.cut('(').1 else "0"
      named = world.tickets.filter(ticket => line.contains(" {ticket.name} "))
      expect named.all(ticket => ticket.stands(now))
      expect named.any(
        ticket => world.rules.schedule[ticket.plea else ticket.code]
          >= first_number(points) + first_number(used)
      )
    }
  }
}

fn first_number(words: Str) -> Int { words.cut(' ').0.to_int() else panic("it's a number") }

// Ways for a cell's quotes to reach past the end of its line.
fn broken_cells(cell: Str) -> List<Text> {
  ["\"", "\"{cell}", "\"{cell}\n\"", "\"\r{cell}\"", "\"{cell}\r\n{cell}\"", "\"\"\"\n{cell}\""]
}

// Adds a column of notes to a row. One that has a note has all of its cells in quotes.
fn with_note(row: Str, edit rng: Rng) -> Text {
  if row == empty_row or rng.below(2) == 0 { return "{row}," }
  (row.split(',').map(cell => "\"{cell}\"") + [`"a ""short"", plain note"`]).join(",")
}

test "a file is read whole, or refused at the first row with a line break in a cell" (seed: u64) {
  fleet = random_fleet(seed)
  var rng = random.new(seed)
  rows = shuffled_rows(fleet, edit rng)
  top_rows: List<Text> = [header, empty_row]
  plain = top_rows + rows
  var lines = plain.map(row => with_note(row, edit rng))
  line_end = each("\n", "\r\n")
  blank_lines = rng.below(2)
  top = line_end.repeat(blank_lines)
  expect records.parse(fleet[0].rules, top + lines.join(line_end)) == read(fleet, rows)

  // The header and the empty row get their share, and two marks often share a column.
  var first = lines.size, column = rng.below(7)
  for _ in 0..=rng.below(4) {
    at = rng.below(if rng.below(4) == 0 { 2 } else { lines.size })
    if rng.below(4) == 0 { column = rng.below(7) }
    var cells = "{plain[at]},".split(',').map(cell => copy cell)
    ways = broken_cells(cells[column])
    cells[column] = ways[rng.below(ways.size)]
    lines[at] = cells.join(",")
    first = min(first, at)
  }

  expect refusal(fleet[0].rules, top + lines.join(line_end))
    == "line {blank_lines + first + 1}: a cell can't hold a line break (is there a stray quote mark?)"
}
