// The rules on which cases are pending and which are closed.
part of standing

pub spec fn is_undecided(offense: Offense, today: Date) -> Bool {
  not (offense.convicted is some(convicted) and convicted <= today)
    and not (offense.dismissed is some(dismissed) and dismissed <= today)
}

// The offenses that have happened by `today`, and haven't been convicted or dismissed by then.
spec fn all_pending(occasions: [Occasion], today: Date) -> [Pending] {
  occasions.flat_map(occasion => all_pending_of(occasion.day, occasion.offenses, today))
}

spec fn all_pending_of(day: Date, offenses: [Offense], today: Date) -> [Pending] {
  offenses.filter(offense => day <= today and is_undecided(offense, today)).map(offense => Pending {
    day,
    offense: Offense { ticket: offense.ticket, code: offense.code, points: offense.points },
  })
}

// `convicted` is the driver's history if every case that's pending is convicted as charged today.
pub spec fn is_all_convicted(driver: Driver, convicted: Driver, today: Date) -> Bool {
  convicted.licensed == driver.licensed
    and convicted.courses == driver.courses
    and convicted.reinstatements == driver.reinstatements
    and convicted.occasions.size == driver.occasions.size
    and every at, before in driver.occasions {
      after = convicted.occasions[at]
      after.day == before.day
        and after.offenses.size == before.offenses.size
        and every i, offense in before.offenses {
          is_open = before.day <= today and is_undecided(offense, today)
          as_charged = Offense {
            ticket: offense.ticket,
            code: offense.code,
            points: offense.points,
            convicted: today,
          }

          after.offenses[i] == if is_open { as_charged } else { offense }
        }
    }
}

// The offenses that have been dismissed or reversed by `today`.
spec fn all_closed(occasions: [Occasion], today: Date) -> [Closed] {
  occasions.flat_map(occasion => all_closed_of(occasion.day, occasion.offenses, today))
}

spec fn all_closed_of(day: Date, offenses: [Offense], today: Date) -> [Closed] {
  offenses.filter_map(offense => as_closed(offense, day, today))
}
