// Lists a driver's pending and closed cases. Each list is made in three like steps: one for the
// driver, one for an occasion, and the sort.
part of standing

// An offense that has happened, and hasn't been convicted or dismissed yet.
pub data Pending { day: Date, offense: Offense }

pub type Outcome = dismissed | reversed

// A case that has ended and counts for nothing. Its offense happened on `day`.
pub data Closed { day: Date, ticket: Text, code: Text, outcome: Outcome, decided: Date }

fn pending_cases(driver: Driver, today: Date) -> List<Pending> {
  claim result == sorted_pending(all_pending(driver.occasions, today))
  claim is_permutation(result, all_pending(driver.occasions, today))

  sorted_pending(driver.occasions.flat_map(occasion => pending_cases_of(occasion, today)))
}

// A decision that comes after today isn't known yet, so it's left off.
fn pending_cases_of(occasion: Occasion, today: Date) -> List<Pending> {
  claim result == all_pending_of(occasion.day, occasion.offenses, today)

  occasion.offenses
    .filter(offense => is_pending(offense, occasion.day, today))
    .map(offense => Pending { day: occasion.day, offense: offense.as_charged() })
}

fn sorted_pending(cases: [Pending]) -> List<Pending> {
  claim is_permutation(result, cases)

  cases.sorted_by(
    open => (open.day, open.offense.ticket[..], open.offense.code[..], open.offense.points)
  )
}

fn is_pending(offense: Offense, happened: Date, today: Date) -> Bool {
  happened <= today and not offense.is_convicted_by(today) and not offense.is_dismissed_by(today)
}

// Every occasion keeps its position, since that's how a ban names those that it used.
fn with_pending_convicted(driver: Driver, today: Date) -> Driver {
  claim is_all_convicted(driver, result, today)

  occasions = driver.occasions.map(occasion => Occasion {
    day: occasion.day,
    offenses: occasion.offenses.map(offense => if is_pending(offense, occasion.day, today) {
      Offense { ..offense.as_charged(), convicted: today }
    } else {
      offense
    }),
  })

  Driver { ..driver, occasions }
}

fn closed_cases(driver: Driver, today: Date) -> List<Closed> {
  claim result == sorted_closed(all_closed(driver.occasions, today))
  claim is_permutation(result, all_closed(driver.occasions, today))

  sorted_closed(driver.occasions.flat_map(occasion => closed_cases_of(occasion, today)))
}

fn closed_cases_of(occasion: Occasion, today: Date) -> List<Closed> {
  claim result == all_closed_of(occasion.day, occasion.offenses, today)

  occasion.offenses.filter_map(offense => as_closed(offense, occasion.day, today))
}

fn sorted_closed(cases: [Closed]) -> List<Closed> {
  claim is_permutation(result, cases)

  cases.sorted_by(one => (one.day, one.ticket[..], one.code[..], one.decided, Int(one.outcome)))
}

fn as_closed(offense: Offense, day: Date, today: Date) -> Closed? {
  claim (result is not none) == (offense.is_dismissed_by(today) or offense.is_reversed_by(today))
  claim if result is some(one) {
    one.day == day
      and one.ticket == offense.ticket
      and one.code
        == (if offense.convicted_of is some(charge) { charge.code } else { offense.code })
      and one.decided
        == if one.outcome is :dismissed { offense.dismissed } else { offense.reversed }
  }

  decided = try (offense.dismissed else offense.reversed)
  if today < decided { return none }
  outcome: Outcome = if offense.dismissed is none { :reversed } else { :dismissed }
  Closed { day, ticket: offense.ticket, code: offense.convicted_code(), outcome, decided }
}
