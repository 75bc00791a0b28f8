// A conviction, a dismissal or a reversal changes nothing about the days before it.
part of standing

pub proof fn a_late_decision_changes_no_earlier_answer(
  rules: Policy,
  a: Driver,
  b: Driver,
  today: Date,
) {
  require history.agree_until(a, b, today)
  require assess(rules, a, today) returns _, assess(rules, b, today) returns _

  claim assess(rules, a, today) == assess(rules, b, today)

  ours = assess(rules, a, today)
  theirs = assess(rules, b, today)
  bans.same_bans_are_imposed(rules, a, b, today)
  prove ours.set_aside == theirs.set_aside
  prove ours.bans == theirs.bans
  started = ours.bans

  bans.same_unused_entries(rules, a, b, started, today)
  prove ours.license == theirs.license
  prove ours.premature_reinstatements == theirs.premature_reinstatements
  prove ours.balances == theirs.balances
  prove ours.points_to_ban == theirs.points_to_ban
  prove ours.lightest_ban_ticket == theirs.lightest_ban_ticket
  same_cases(a.occasions, b.occasions, today)
  prove ours.pending == theirs.pending
  prove ours.closed == theirs.closed

  ours_convicted = with_pending_convicted(a, today)
  theirs_convicted = with_pending_convicted(b, today)
  still_agree(a, b, ours_convicted, theirs_convicted, today)
  bans.settled_for_both(rules, ours_convicted, theirs_convicted, started, today)
  prove ours.pending_would_ban == theirs.pending_would_ban
  bans.same_unused_entries(rules, ours_convicted, theirs_convicted, started, today)
  prove ours.pending_would_leave_one_ticket_away == theirs.pending_would_leave_one_ticket_away
}

proof fn same_cases(a: [Occasion], b: [Occasion], today: Date) {
  require history.occasions_agree_until(a, b, today)

  claim all_pending(a, today) == all_pending(b, today)
  claim all_closed(a, today) == all_closed(b, today)

  if a.size > 0 {
    last = a.size - 1
    same_cases(a[..last], b[..last], today)
    same_cases_of(a[last].day, a[last].offenses, b[last].offenses, today)
  }
}

proof fn same_cases_of(day: Date, a: [Offense], b: [Offense], today: Date) {
  require history.offenses_agree_until(a, b, today)

  claim all_pending_of(day, a, today) == all_pending_of(day, b, today)
  claim all_closed_of(day, a, today) == all_closed_of(day, b, today)

  if a.size > 0 { same_cases_of(day, a[..a.size - 1], b[..a.size - 1], today) }
}

proof fn still_agree(a: Driver, b: Driver, a_convicted: Driver, b_convicted: Driver, today: Date) {
  require history.agree_until(a, b, today)
  require is_all_convicted(a, a_convicted, today), is_all_convicted(b, b_convicted, today)

  claim history.agree_until(a_convicted, b_convicted, today)
}
