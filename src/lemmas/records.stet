// What holds of the drafts after each row, and why that makes each driver true to the rows.
part of records

spec fn are_drafts_of(rules: Policy, rows: [Row], drafts: Map<Text, Draft>) -> Bool {
  every row in rows { drafts.has(row.driver) } and every name, draft in drafts {
    draft.driver.name == name and is_draft_of(rules, rows, draft)
  }
}

spec fn is_draft_of(rules: Policy, rows: [Row], draft: Draft) -> Bool {
  opaque

  is_indexed(draft) and nothing_is_invented(rows, draft.driver) and every row in rows {
    row.driver != draft.driver.name or is_entered(rules, row, draft)
  }
}

// The maps lead to each offense, and each name leads to an occasion of its own.
spec fn is_indexed(draft: Draft) -> Bool {
  occasions = draft.driver.occasions
  every ticket, place in draft.tickets {
    place.0 < occasions.size
      and place.1 < occasions[place.0].offenses.size
      and occasions[place.0].offenses[place.1].ticket == ticket
  }
    and every i, occasion in occasions {
      every j, offense in occasion.offenses {
        draft.tickets.get(offense.ticket) is some(place) and place.0 == i and place.1 == j
      }
    }
    and every name, at in draft.occasions {
      at < occasions.size
        and every other, other_at in draft.occasions { other == name or other_at != at }
    }
}

spec fn is_entered(rules: Policy, row: Row, draft: Draft) -> Bool {
  match row.event {
    :licensed => draft.driver.licensed == row.date
    :course => draft.driver.courses.has(row.date)
    :reinstatement => draft.driver.reinstatements.has(row.date)
    :offense | :conviction | :dismissal | :reversal => {
      ticket = row.ticket else return false
      (i, j) = draft.tickets.get(ticket) else return false
      occasion = draft.driver.occasions.get(i) else return false
      offense = occasion.offenses.get(j) else return false
      if row.event is not :offense { return is_decision_on(rules, row, offense) }
      occasion.day == row.date
        and is_offense_of(rules, row, offense)
        and if row.occasion is some(name) {
          draft.occasions.get(name) == i
        } else {
          occasion.offenses.size == 1 and every _, at in draft.occasions { at != i }
        }
    }
  }
}

proof fn a_draft_is_true(rules: Policy, rows: [Row], draft: Draft) {
  require is_draft_of(rules, rows, draft)

  claim nothing_is_lost(rules, rows, draft.driver)
  claim nothing_is_invented(rows, draft.driver)
  claim tickets_are_unique(draft.driver)
  claim occasions_are_as_named(rows, draft.driver)
}

proof fn order_is_ignored(rules: Policy, rows: [Row], reordered: [Row], driver: Driver) {
  require is_true_to(rules, rows, driver)
  require every row: Row { rows.has(row) == reordered.has(row) }

  claim is_true_to(rules, reordered, driver)
}

proof fn other_rows_are_ignored(rules: Policy, rows: [Row], row: Row, draft: Draft) {
  require is_draft_of(rules, rows, draft), row.driver != draft.driver.name

  claim is_draft_of(rules, rows + [row], draft)
}
