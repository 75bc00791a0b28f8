import ./helpers { date, header, refusal, sample_policy }

const ann = "Ann,licensed,2000-01-01,,,\nAnn,offense,2020-01-01,T1,speeding,stop\n"

// Returns why these rows are refused when they follow Ann's, and so begin on line 4.
fn refusal_after_ann(rows: Str) -> Text { refusal(sample_policy(), "{header}\n{ann}{rows}") }

test "rows are gathered by driver and occasion, in whatever order they come" {
  rows = """
    Bo,conviction,2020-05-01,T1,,
    Bo,offense,2020-01-01,T1,phone,stop
    Bo,offense,2020-01-01,T2,parking,
    ,,,,,
    Bo,reinstatement,2021-01-01,,,
    Bo , offense , 2020-01-01 , T3 , speeding , stop
    Bo,course,2020-06-01, , ,
    Bo,licensed,2019-01-01,,,
    """
  drivers = parse(sample_policy(), "{header}\n{rows}\n{ann}")
  expect drivers.map(driver => driver.name) == ["Ann", "Bo"]
  expect drivers[0].occasions[0].offenses == [Offense { ticket: "T1", code: "speeding", points: 3 }]
  expect drivers[1] == Driver {
    name: "Bo",
    licensed: date("2019-01-01"),
    occasions: [
      Occasion {
        day: date("2020-01-01"),
        offenses: [
          Offense { ticket: "T1", code: "phone", points: 6, convicted: date("2020-05-01") },
          Offense { ticket: "T3", code: "speeding", points: 3 },
        ],
      },
      Occasion {
        day: date("2020-01-01"),
        offenses: [Offense { ticket: "T2", code: "parking", points: 0 }],
      },
    ],
    courses: [date("2020-06-01")],
    reinstatements: [date("2021-01-01")],
  }
}

test "a row that can't be right is refused, with its line" {
  cases: List<(Str, Int, Problem)> = [
    (",licensed,2000-01-01,,,", 4, :no_driver),
    ("ann,course,2020-01-01,,,", 4, :not_licensed),
    ("Ann,licensed,2021-01-01,,,", 4, :licensed_twice),
    ("Ann,offense,2020-01-01,,phone,", 4, :no_ticket),
    ("Ann,conviction,2020-01-01,,,", 4, :no_ticket),
    ("Ann,offense,2020-01-01,T2,,", 4, :no_code),
    ("Ann,course,2020-02-01,,phone,", 4, :stray_code),
    ("Ann,conviction,2020-02-01,T1,racing,", 4, :unknown_code),
    ("Ann,conviction,2020-02-01,T1,,stop", 4, :stray_occasion),
    ("Ann,course,2020-02-01,T1,,", 4, :stray_ticket),
    ("Ann,offense,2020-01-01,T2,racing,", 4, :unknown_code),
    ("Ann,offense,2020-02-01,T1,phone,", 4, :ticket_reused),
    ("Ann,offense,2020-01-02,T2,phone,stop", 4, :occasion_on_two_days),
    ("Ann,conviction,2020-02-01,T2,,", 4, :unknown_ticket),
    ("Ann,conviction,2020-01-01,T1,,\nAnn,conviction,2020-03-01,T1,,", 5, :convicted_twice),
    ("Ann,conviction,2019-12-31,T1,,", 4, :convicted_too_early),
    ("Ann,course,2020-02-01,,,\n\nAnn,course,2020-02-01,,,", 6, :course_repeated),
  ]
  for (rows, line, problem) in cases {
    expect refusal_after_ann(rows) == "line {line}: {problem.message}"
  }
}

test "a dismissal that can't be right is refused, with its line" {
  cases: List<(Str, Int, Problem)> = [
    ("Ann,dismissal,2020-02-01,,,", 4, :no_ticket),
    ("Ann,dismissal,2020-02-01,T2,,", 4, :unknown_ticket),
    ("Ann,dismissal,2020-02-01,T1,speeding,", 4, :stray_code),
    ("Ann,dismissal,2020-02-01,T1,,stop", 4, :stray_occasion),
    ("Ann,dismissal,2020-03-01,T1,,\nAnn,dismissal,2020-02-01,T1,,", 5, :dismissed_twice),
    ("Ann,dismissal,2019-12-31,T1,,", 4, :dismissed_too_early),
    ("Ann,dismissal,2020-02-01,T1,,\nAnn,conviction,2020-03-01,T1,,", 4, :conviction_dismissed),
    ("Ann,conviction,2020-02-01,T1,,\nAnn,dismissal,2020-03-01,T1,,", 5, :conviction_dismissed),
  ]
  for (rows, line, problem) in cases {
    expect refusal_after_ann(rows) == "line {line}: {problem.message}"
  }

  expect refusal_after_ann("Ann,dismissal,2020-01-01,T1,,") == "accepted"
}

test "a reversal that can't be right is refused, with its line" {
  cases: List<(Str, Int, Problem)> = [
    ("Ann,reversal,2020-03-01,,,", 4, :no_ticket),
    ("Ann,reversal,2020-03-01,T2,,", 4, :unknown_ticket),
    ("Ann,reversal,2020-03-01,T1,speeding,", 4, :stray_code),
    ("Ann,reversal,2020-03-01,T1,,stop", 4, :stray_occasion),
    ("Ann,reversal,2020-04-01,T1,,\nAnn,reversal,2020-03-01,T1,,", 5, :reversed_twice),
    ("Ann,reversal,2020-01-31,T1,,", 4, :reversed_too_early),
    ("Ann,reversal,2020-03-01,T2,,\nAnn,offense,2020-01-01,T2,phone,", 4, :nothing_to_reverse),
  ]
  conviction = "Ann,conviction,2020-02-01,T1,,"
  for (rows, line, problem) in cases {
    expect refusal_after_ann("{rows}\n{conviction}") == "line {line}: {problem.message}"
  }

  expect refusal_after_ann("Ann,reversal,2020-02-01,T1,,\n{conviction}") == "accepted"
}

test "a stray occasion and a stray code have one message" {
  (row, problem) = each(
    ("Ann,course,2020-02-01,,,stop", Problem.stray_occasion),
    ("Ann,course,2020-02-01,,phone,", Problem.stray_code),
  )
  expect parse(sample_policy(), "{header}\n{ann}{row}") fails InvalidRecord { line: 4, problem }
  expect problem.message
    == "only an offense can have an occasion, and only it or a conviction a code"
}

test "a cell that can't be read is refused, with its line" {
  expect refusal_after_ann("Ann,course,2021-02-29,,,")
    == "date: must be a date, such as 2026-01-02, on line 4"
  expect refusal_after_ann("Ann,pardon,2021-02-01,,,")
    == "event: must be one of the allowed values "
      + "(licensed, offense, conviction, dismissal, reversal, course, reinstatement), on line 4"
  expect parse(sample_policy(), "{header}\nAnn,course") fails csv.ParseError {
    line: 2,
    kind: :wrong_cell_count,
  }
}

test "a line break is refused at its row's first line, wherever the quotes end" {
  rows = each(
    "Ann,offense,2020-01-01,T2,phone,\"stop\n\"",
    "Ann,offense,2020-01-01,T2,phone,\"\rstop\"",
    "\"\n\",,,,,",
    "Ann,course,2020-01-01,,,\"\nAnn,course,2021-01-01,,,",
    "Ann,course,2020-01-01,,,\"\nAnn,course,2021-01-01,\",,",
    "Ann,course,2020-01-01,,,\"\n\"Ann\",course,2021-01-01,,,",
  )
  expect refusal_after_ann(rows) == "line 4: {Problem.line_break.message}"
}

test "a quote or a CR that opens no cell is refused for what it is" {
  (cell, kind) = each((`5" nail`, csv.ErrorKind.bare_quote), ("a\rb", csv.ErrorKind.bare_cr))
  expect refusal_after_ann("Ann,offense,2020-01-01,T2,phone,{cell}\n")
    == "{csv.ParseError { line: 4, kind }}"
}

test "a file needs every column, even if it has no rows" {
  expect parse(sample_policy(), "{header}\n").is_empty()
  expect parse(sample_policy(), "") fails InvalidRecord { problem: :missing_column, .. }
  expect parse(sample_policy(), "name,age\n") fails InvalidRecord { problem: :missing_column, .. }
}

test "a spreadsheet's export is read, with its quotes, line ends and columns of its own" {
  rows: List<Text> = [
    "\u{feff}occasion,note,code,ticket,date,event,driver",
    `"","","","","2000-01-01","licensed","Lee, Ann"`,
    `"","A1","phone","T1","2020-01-01","offense","Lee, Ann"`,
    `"","A1","speeding","T2","2020-01-01","offense","Lee, Ann"`,
  ]
  [driver] = parse(sample_policy(), rows.join("\r\n")) else panic("there's one driver")
  expect driver.name == "Lee, Ann"

  // An empty cell in quotes isn't the name of an occasion that joins them.
  expect driver.occasions.map(occasion => occasion.offenses.size) == [1, 1]
}

// Returns how many offenses each occasion has, when two of one day have these `occasion` cells.
fn occasion_sizes(first: Str, second: Str) -> List<Int> {
  rows = """
    Ann,licensed,2000-01-01,,,
    Ann,offense,2026-01-01,T1,phone,{first}
    Ann,offense,2026-01-01,T2,phone,{second}
    """
  parse(sample_policy(), "{header}\n{rows}")[0].occasions.map(occasion => occasion.offenses.size)
}

test "a no-break space after an occasion's name doesn't split the occasion" {
  expect occasion_sizes("stop", "stop\u{a0}") == [2]
}

test "occasions that look the same need one date" {
  expect refusal_after_ann("Ann,offense,2020-01-02,T2,phone,st\u{ad}op")
    == "line 4: {Problem.occasion_on_two_days.message}"
}

test "an invisible character still makes another name, ticket or code" {
  expect refusal_after_ann("Ann\u{200e},course,2020-02-01,,,")
    == "line 4: {Problem.not_licensed.message}"
  expect refusal_after_ann("Ann,conviction,2020-02-01,T1\u{200e},,")
    == "line 4: {Problem.unknown_ticket.message}"
  expect refusal_after_ann("Ann,conviction,2020-02-01,T1,ph\u{ad}one,")
    == "line 4: {Problem.unknown_code.message}"
}

test "cells that hold just a no-break space don't join their offenses" {
  expect occasion_sizes("\u{a0}", "\u{a0}") == [1, 1]
}
