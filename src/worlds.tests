// Random policies and histories, for the tests that compare the library with a model. They count
// time in ticks, which are some of the days of each month, and use none of the library's calendar.
import random { Rng }
import time { Date }
import ./history { Charge, Driver, Occasion, Offense }
import ./policy { Limit, Points, Policy, Window }
import ./standing { Standing }

// Things happen up to `last_tick`. The days go on for longer, until every period has ended.
pub data Timeline { days: List<Date>, last_tick: Int }

// Half of the timelines have the 1st and the 15th, and the rest have the 1st and every day from the
// 28th. Each meets a February, of which those of 2000 and 2024 have a leap day.
fn random_timeline(edit rng: Rng) -> Timeline {
  has_month_ends = rng.below(2) == 0
  days_of_month: List<Int> = if has_month_ends { [1, 28, 29, 30, 31] } else { [1, 15] }
  february = [2000, 2023, 2024, 2100][rng.below(4)] * 12 + 1
  first_month = february - rng.below(10)

  var days = List<Date>()
  for month in first_month..first_month + 26 {
    days += days_of_month.filter_map(day => Date.of(month / 12, month % 12 + 1, day))
  }

  Timeline { days, last_tick: if has_month_ends { 60 } else { 30 } }
}

// Returns the tick on which a period is over: the latest in its last month that isn't past the
// day of the month on which it began.
pub fn Timeline.after(self, start: Int, months: Int) -> Int {
  var tick = start, months_left = months
  while months_left > 0 {
    tick += 1
    if @days[tick].day == 1 { months_left -= 1 }
  }

  while 1 < @days[tick + 1].day <= @days[start].day { tick += 1 }
  tick
}

pub data Ticket {
  name: Text,
  stop: Int,
  happened: Int,
  code: Text,
  points: Int,
  convicted: Int?,
  plea: Text? = none,  // The code on the conviction's row.
  dismissed: Int? = none,
  reversed: Int? = none,
}

pub fn Ticket.stands(self, now: Int) -> Bool {
  (@convicted else now + 1) <= now < (@reversed else now + 1)
}

// One driver's history, with the policy that it's judged by.
pub data World {
  name: Text,
  rules: Policy,
  timeline: Timeline,
  licensed: Int,
  tickets: List<Ticket>,
  courses: List<Int>,
  reinstatements: List<Int>,
}

pub fn World.date(self, tick: Int) -> Date { @timeline.days[tick] }

// Short windows and low limits crowd the events together, so that ties and overlaps are common.
fn random_policy(edit rng: Rng) -> Policy {
  windows = List.filled_by(1 + rng.below(2), at => {
    strict = 1 + rng.below(7)
    Window {
      months: 1 + at + 2 * rng.below(4),
      limit: Limit(strict + rng.below(6)),
      new_driver_limit: Limit(strict),
    }
  })

  codes = List.filled_by(1 + rng.below(8), at => ("code{at}", Points(rng.below(6))))
  Policy {
    schedule: Map.of_pairs(codes),
    windows,
    new_driver_months: 1 + rng.below(4),
    ban_months: [1, 2, 4],
    repeat_months: if rng.below(3) == 0 { none } else { 1 + rng.below(5) },
    course_points: Points(rng.below(4)),
  }
}

fn random_history(edit rng: Rng, name: Str, rules: Policy, timeline: Timeline) -> World {
  last_tick = timeline.last_tick
  codes = rules.schedule.keys()
  var tickets = List<Ticket>()
  for stop in 0..rng.below(12) {
    happened = rng.below(last_tick * 2 / 3)
    for _ in 0..=rng.below(2) {
      delay = rng.below(last_tick * 4 / 15)
      convicted: Int? = if rng.below(8) == 0 { none } else { happened + delay }
      code = codes[rng.below(codes.size)]
      tickets.push(Ticket {
        name: "T{tickets.size}",
        stop,
        happened,
        code,
        points: rules.schedule[code],
        convicted,
      })
    }
  }

  World {
    name,
    rules,
    timeline,
    licensed: rng.below(last_tick / 6),
    tickets,
    courses: Set.of(List.filled_by(rng.below(4), _ => rng.below(last_tick))).keys(),
    reinstatements: List.filled_by(rng.below(5), _ => rng.below(last_tick)),
  }
}

// Dismisses some of the cases, changes some charges, and reverses and retries some convictions.
fn with_outcomes(edit rng: Rng, take world: World) -> World {
  codes = world.rules.schedule.keys()
  longest_delay = world.timeline.last_tick / 2
  hearings = world.tickets.filter_map(ticket => ticket.convicted)
  var retrials = List<Ticket>()
  for edit ticket in world.tickets {
    convicted = ticket.convicted else {
      if rng.below(3) > 0 {
        ticket.dismissed = ticket.happened + rng.below(longest_delay)
      }

      continue
    }

    if rng.below(4) == 0 { ticket.plea = codes[rng.below(codes.size)] }
    if rng.below(3) > 0 { continue }

    // Many reversals share their day with a conviction, which may be their own.
    reversed = if rng.below(3) == 0 {
      max(convicted, hearings[rng.below(hearings.size)])
    } else {
      convicted + rng.below(longest_delay)
    }

    if rng.below(3) == 0 {
      retrials.push(Ticket {
        ..ticket,
        name: "R{retrials.size}",
        convicted: reversed + rng.below(3),
      })
    }

    ticket.reversed = reversed
  }

  world.tickets += retrials
  world
}

// The drivers share a policy and a timeline, and are in order of their names. All but the first
// have dismissals, changed charges and reversals.
pub fn random_fleet(seed: u64) -> List<World> {
  var rng = random.new(seed)
  rules = random_policy(edit rng)
  timeline = random_timeline(edit rng)
  var fleet = ["Ann", "Bo", "ann"].map(name => random_history(edit rng, name, rules, timeline))
  for at in 1..fleet.size { fleet[at] = with_outcomes(edit rng, fleet[at]) }
  fleet
}

pub fn random_world(seed: u64) -> World { random_fleet(seed)[0] }

// The short window often bans first, after a course has taken points off offenses on both sides of
// that window's start. The worlds above seldom get there.
pub fn random_world_of_courses(seed: u64) -> World {
  var rng = random.new(seed)
  short_limit = Limit(4 + rng.below(3))
  rules = Policy {
    ..random_policy(edit rng),
    schedule: Map.of_pairs(List.filled_by(5, points => ("code{points}", Points(points)))),
    windows: [
      Window { months: 2, limit: short_limit, new_driver_limit: short_limit },
      Window { months: 8, limit: short_limit + 6, new_driver_limit: short_limit + 3 },
    ],
    course_points: Points(3 + rng.below(4)),
  }

  timeline = random_timeline(edit rng)
  courses = Set.of(List.filled_by(4, _ => rng.below(timeline.last_tick * 2 / 3))).keys()
  World { ..random_history(edit rng, "Ann", rules, timeline), courses }
}

// The court sits on only a few days, so bans often start together.
pub fn random_world_of_hearings(seed: u64) -> World {
  world = random_world(seed)
  gap = world.timeline.last_tick / 3
  tickets = world.tickets.map(ticket => Ticket {
    ..ticket,
    convicted: ticket.convicted.map(tick => tick.round_up(gap)),
  })

  World { ..world, tickets }
}

// A world of any of those three kinds, with dismissals, changed charges and reversals.
pub fn random_world_of_appeals(seed: u64) -> World {
  var rng = random.new(~seed)
  world = match rng.below(3) {
    0 => random_world(seed)
    1 => random_world_of_courses(seed)
    else => random_world_of_hearings(seed)
  }

  with_outcomes(edit rng, world)
}

// Half of the convictions are soon reversed and retried, often more than once, so that bans which
// replace others are set aside in turn. The worlds of appeals seldom get there.
pub fn random_world_of_retrials(seed: u64) -> World {
  var rng = random.new(~seed)
  var world = if rng.below(2) == 0 { random_world(seed) } else { random_world_of_hearings(seed) }
  var at = 0
  while at < world.tickets.size {
    ticket = world.tickets[at]
    if ticket.convicted is some(convicted)
        and convicted <= world.timeline.last_tick
        and rng.below(2) == 0 {
      reversed = convicted + rng.below(world.timeline.last_tick / 5)
      world.tickets[at].reversed = reversed
      world.tickets.push(Ticket { ..ticket, name: "R{at}", convicted: reversed + rng.below(3) })
    }

    at += 1
  }

  world
}

// A few offenses come before the courses, and are convicted one by one among the others, so that
// several bans compete for the credit. Many are then reversed. The other worlds seldom get there.
pub fn random_world_of_freed_credit(seed: u64) -> World {
  var rng = random.new(~seed)
  var world = random_world_of_courses(seed)
  part = world.timeline.last_tick / 10
  world.courses = Set.of(List.filled_by(2, _ => part + rng.below(2))).keys()
  world.rules.course_points = Points(1 + rng.below(2))
  world.tickets = List.filled_by(12 + rng.below(6), stop => {
    is_early = stop < 5
    points = 1 + rng.below(if is_early { 3 } else { 4 })
    convicted = 2 * part + rng.below(5 * part)
    is_reversed = rng.below(if is_early { 2 } else { 8 }) == 0
    Ticket {
      name: "T{stop}",
      stop,
      happened: rng.below(part) + if is_early { 0 } else { part },
      code: "code{points}",
      points,
      convicted,
      reversed: if is_reversed { 7 * part + rng.below(3 * part) } else { none },
    }
  })

  world
}

pub fn World.driver(self) -> Driver {
  occasions = @tickets.group_by(ticket => ticket.stop).map((_, tickets) => Occasion {
    day: @date(tickets[0].happened),
    offenses: tickets.map(ticket => Offense {
      ticket: ticket.name,
      code: ticket.code,
      points: Points(ticket.points),
      convicted: ticket.convicted.map(tick => @date(tick)),
      convicted_of: ticket.plea.map(code => Charge { code, points: @rules.schedule[code] }),
      dismissed: ticket.dismissed.map(tick => @date(tick)),
      reversed: ticket.reversed.map(tick => @date(tick)),
    }),
  })

  Driver {
    name: @name,
    licensed: @date(@licensed),
    occasions,
    courses: @courses.map(tick => @date(tick)),
    reinstatements: @reinstatements.map(tick => @date(tick)),
  }
}

// Returns the library's answer for a day, which needn't be a tick.
pub fn World.standing_on(self, day: Date) -> Standing { standing.assess(@rules, @driver(), day) }

pub fn World.standing_at(self, tick: Int) -> Standing { @standing_on(@date(tick)) }
