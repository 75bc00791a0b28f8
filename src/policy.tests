import ./helpers { date }

const sample = """
  \{
    "schedule": \{"speeding": 3},
    "windows": [\{"months": 36, "limit": 12, "new_driver_limit": 6}],
    "new_driver_months": 24,
    "ban_months": [6, 12, 24]
  }
  """

// Returns why the sample is refused once `part` is replaced.
fn refusal_with(part: Str, replacement: Str) -> Text {
  _ = parse(sample.replace(part, replacement)) catch e { return "{e}" }
  "accepted"
}

test "a new driver has the stricter limit until the period's anniversary" {
  policy = parse(sample)
  licensed = date("2024-05-01")
  expect policy.limit(policy.windows[0], licensed, date("2024-01-01")) == 6
  expect policy.limit(policy.windows[0], licensed, date("2026-04-30")) == 6
  expect policy.limit(policy.windows[0], licensed, date("2026-05-01")) == 12
}

test "the last ban length serves for all further bans" {
  policy = parse(sample)
  expect [0, 1, 2, 3, 9].map(earlier => policy.ban_length(earlier)) == [6, 12, 24, 24, 24]
}

test "a policy that makes no sense is refused" {
  expect refusal_with("[6, 12, 24]", "[12, 6]").contains("a repeat ban can't be shorter")
  expect refusal_with("[6, 12, 24]", "[]").contains("needs at least one length")
  expect refusal_with("[6, 12, 24]", "[0]").contains("ban_months[0]")
  expect refusal_with(`_limit": 6`, `_limit": 13`).contains("new_driver_limit can't be above limit")
  expect refusal_with(`_limit": 6`, `_limit": 0`).contains("windows[0].new_driver_limit")
  expect refusal_with(`"speeding": 3`, `"speeding": -3`)
    .contains(`"schedule.*, line 2": must be 0 to`)
  expect refusal_with(`"speeding": 3`, `"speeding": 3, "speeding": 4`)
    .contains("line 2\": appears twice")
  expect refusal_with(`"ban_months"`, `"repeat_month": 3, "ban_months"`).contains("repeat_month")
  expect refusal_with(`{"months": 36, "limit": 12, "new_driver_limit": 6}`, "")
    .contains("needs at least one window")
}

test "a code is in the schedule without the spaces around it" {
  expect parse(sample.replace(`"speeding"`, `"speeding "`)).schedule.keys() == ["speeding"]
  expect refusal_with(`"speeding": 3`, `"speeding": 3, "speeding\u00a0": 4`)
    == "the schedule has the code speeding twice"
}
