// The rules on what it means for a driver to have just what the rows say.
part of records

// The driver has all that the rows say about them and nothing else, with each ticket in one place.
spec fn is_true_to(rules: Policy, rows: [Row], driver: Driver) -> Bool {
  nothing_is_lost(rules, rows, driver)
    and nothing_is_invented(rows, driver)
    and tickets_are_unique(driver)
    and occasions_are_as_named(rows, driver)
}

spec fn nothing_is_lost(rules: Policy, rows: [Row], driver: Driver) -> Bool {
  every row in rows {
    row.driver != driver.name or match row.event {
      :licensed => driver.licensed == row.date
      :course => driver.courses.has(row.date)
      :reinstatement => driver.reinstatements.has(row.date)
      :offense => any occasion in driver.occasions {
        occasion.day == row.date
          and any offense in occasion.offenses { is_offense_of(rules, row, offense) }
      }
      :conviction | :dismissal | :reversal => any occasion in driver.occasions {
        any offense in occasion.offenses {
          row.ticket == offense.ticket and is_decision_on(rules, row, offense)
        }
      }
    }
  }
}

spec fn is_offense_of(rules: Policy, row: Row, offense: Offense) -> Bool {
  row.ticket == offense.ticket
    and row.code == offense.code
    and rules.schedule.get(offense.code) == offense.points
}

spec fn is_decision_on(rules: Policy, row: Row, offense: Offense) -> Bool {
  match row.event {
    :conviction => offense.convicted == row.date
      and if offense.convicted_of is some(charge) {
        row.code == charge.code and rules.schedule.get(charge.code) == charge.points
      } else {
        row.code is none
      }
    :dismissal => offense.dismissed == row.date
    :reversal => offense.reversed == row.date
    else => false
  }
}

spec fn nothing_is_invented(rows: [Row], driver: Driver) -> Bool {
  has_day(rows, driver.name, :licensed, driver.licensed)
    and every at, day in driver.courses {
      has_day(rows, driver.name, :course, day) and not driver.courses[..at].has(day)
    }
    and every day in driver.reinstatements { has_day(rows, driver.name, :reinstatement, day) }
    and every occasion in driver.occasions {
      every offense in occasion.offenses {
        has_ticket(rows, driver.name, :offense, offense.ticket)
          and (offense.convicted is none
            or has_ticket(rows, driver.name, :conviction, offense.ticket))
          and (offense.dismissed is none
            or has_ticket(rows, driver.name, :dismissal, offense.ticket))
          and (offense.reversed is none or has_ticket(rows, driver.name, :reversal, offense.ticket))
      }
    }
}

spec fn has_day(rows: [Row], name: Str, event: Event, day: Date) -> Bool {
  any row in rows {
    row.driver == name and row.event == event and row.date == day
  }
}

spec fn has_ticket(rows: [Row], name: Str, event: Event, ticket: Str) -> Bool {
  any row in rows {
    row.driver == name and row.event == event and row.ticket == ticket
  }
}

spec fn tickets_are_unique(driver: Driver) -> Bool {
  every i, first in driver.occasions {
    every j, second in driver.occasions {
      every k, a in first.offenses {
        every l, b in second.offenses { a.ticket != b.ticket or (i == j and k == l) }
      }
    }
  }
}

// Two offenses are together exactly when their rows name the same occasion.
spec fn occasions_are_as_named(rows: [Row], driver: Driver) -> Bool {
  every a in rows {
    every b in rows {
      if is_offense_by(a, driver.name) and is_offense_by(b, driver.name) and a.ticket != b.ticket {
        (a.occasion is not none and a.occasion == b.occasion) == any occasion in driver.occasions {
          occasion.offenses.any(offense => a.ticket == offense.ticket)
            and occasion.offenses.any(offense => b.ticket == offense.ticket)
        }
      }
    }
  }
}

spec fn is_offense_by(row: Row, name: Str) -> Bool { row.driver == name and row.event is :offense }
