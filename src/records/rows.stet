// Splits the text of the records into rows, and cleans up their cells.
part of records

type Event = licensed | offense | conviction | dismissal | reversal | course | reinstatement

data Row { driver: Text, event: Event, date: Date, ticket: Text?, code: Text?, occasion: Text? }

Row is csv.Csv

// Returns each row with its line number. Spreadsheets export rows of empty cells, which are
// skipped.
fn read_rows(text: Str) -> List<(Int, Row)> {
  check_line_breaks(text)
  var reader = csv.named_reader(text, ','), rows = List<(Int, Row)>()

  // Otherwise an empty file, or the wrong one, could pass for a fleet with no drivers.
  if not csv.column_names<Row>().all(column => reader.names.any(name => name.trim() == column)) {
    fail InvalidRecord { line: 1, problem: :missing_column }
  }

  while reader.next() {
    if is_empty_row(reader.names, reader.row) { continue }
    row = reader.decode<Row>(csv.RecordOptions { trim_cells: true })
    rows.push((reader.line, with_clean_labels(row)))
  }

  rows
}

// Two ditto marks are valid CSV, and make one cell of all the rows between them. This looks at each
// line alone, since the reader may only stumble many lines after a stray mark.
//
// Counting is enough, because valid CSV has its quote marks in pairs: around a cell, or doubled
// inside one. The first line begins outside quotes, so with an even number it ends outside them,
// and so does each such line after it. If its marks are misplaced instead, the reader refuses it.
// Only an odd number, or a CR within the line, can put a line break in a cell.
fn check_line_breaks(text: Str) {
  for at, line in text.lines() {
    if line.count("\"") % 2 == 0 and not line.has('\r') { continue }
    _ = csv.rows(line, ',') catch e {
      if e.kind is not :unclosed_quote { return }  // The reader will refuse it, and say why.
    }

    fail InvalidRecord { line: at + 1, problem: :line_break }
  }
}

// This goes by the raw cells, since a row with no event or date can't be decoded. Other cells
// have to be blank, but an occasion is also empty if it only has something like a direction mark.
fn is_empty_row(names: [Text], cells: [Text]) -> Bool {
  for at, cell in cells {
    is_empty = cell.is_blank() or (names[at].trim() == "occasion" and labels.occasion(cell) is none)
    if not is_empty { return false }
  }

  true
}

// The reader's `trim_cells` is there for the event and the date. It only knows plain spaces and
// tabs, which isn't enough for a label.
fn with_clean_labels(row: Row) -> Row {
  Row {
    ..row,
    driver: labels.trim(row.driver),
    ticket: trimmed_cell(row.ticket),
    code: trimmed_cell(row.code),
    occasion: if row.occasion is some(cell) { labels.occasion(cell) } else { none },
  }
}

fn trimmed_cell(cell: Text?) -> Text? {
  label = labels.trim(try cell)
  if label.is_empty() { none } else { label }
}
