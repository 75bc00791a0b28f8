// Compares the library with a slow model that lives through each day in turn. The model calls none
// of the library's code, and counts time in ticks, which are the 1st and the 15th of each month.
import random
import time { Date }
import ./history { Driver, Occasion, Offense }
import ./license { License }
import ./policy { Limit, Points, Policy, Window }
import ./standing { Expiration }

const last_tick = 30

fn date_of(tick: Int) -> Date {
  Date.of(2020 + tick / 24, tick / 2 % 12 + 1, 1 + tick % 2 * 14) else panic("a tick is a date")
}

data Ticket { stop: Int, happened: Int, points: Int, convicted: Int? }

data World {
  rules: Policy,
  licensed: Int,
  tickets: List<Ticket>,
  courses: List<Int>,
  reinstatements: List<Int>,
}

// Short windows and low limits crowd the events together, so that ties and overlaps are common.
fn random_world(seed: u64) -> World {
  var rng = random.new(seed), tickets = List<Ticket>()
  for stop in 0..rng.below(12) {
    happened = rng.below(20)
    for _ in 0..=rng.below(2) {
      convicted: Int? = if rng.below(8) == 0 { none } else { happened + rng.below(8) }
      tickets.push(Ticket { stop, happened, points: rng.below(6), convicted })
    }
  }

  windows = List.filled_by(1 + rng.below(2), at => {
    strict = 1 + rng.below(7)
    Window {
      months: 1 + at + 2 * rng.below(4),
      limit: Limit(strict + rng.below(6)),
      new_driver_limit: Limit(strict),
    }
  })

  rules = Policy {
    schedule: Map(),
    windows,
    new_driver_months: 1 + rng.below(4),
    ban_months: [1, 2, 4],
    repeat_months: if rng.below(3) == 0 { none } else { 1 + rng.below(5) },
    course_points: Points(rng.below(4)),
  }

  World {
    rules,
    licensed: rng.below(5),
    tickets,
    courses: Set.of(List.filled_by(rng.below(4), _ => rng.below(last_tick))).keys(),
    reinstatements: List.filled_by(rng.below(5), _ => rng.below(last_tick)),
  }
}

fn World.driver(self) -> Driver {
  occasions = @tickets.group_by(ticket => ticket.stop).map((_, tickets) => Occasion {
    day: date_of(tickets[0].happened),
    offenses: tickets.map(ticket => Offense {
      ticket: "T",
      code: "any",
      points: Points(ticket.points),
      convicted: ticket.convicted.map(tick => date_of(tick)),
    }),
  })

  Driver {
    name: "Ann",
    licensed: date_of(@licensed),
    occasions,
    courses: @courses.map(tick => date_of(tick)),
    reinstatements: @reinstatements.map(tick => date_of(tick)),
  }
}

data Model {
  world: World,
  stops: Map<Int, (Int, Int)> = Map(),  // When each unused stop happened, and its points so far.
  used_stops: Set<Int> = Set(),
  used_courses: Set<Int> = Set(),
  bans: List<(Int, Int)> = [],  // When each one starts and ends.
  may_drive: Bool = false,
}

fn Model.limit(self, window: Window, tick: Int) -> Int {
  is_new = tick < @world.licensed + 2 * @world.rules.new_driver_months
  if is_new { window.new_driver_limit } else { window.limit }
}

// Credit can't be banked, so the total is that of the worst run of days that ends at `last`.
fn Model.total(self, first: Int, last: Int, courses_until: Int) -> Int {
  var worst = 0
  for from in first..=last {
    earned = @stops.values().filter(stop => from <= stop.0 <= last).sum(stop => stop.1)
    courses =
      @world.courses.count(tick => from < tick <= courses_until and not @used_courses.has(tick))
    worst = max(worst, earned - courses * @world.rules.course_points)
  }

  worst
}

// Imposes one ban if a window has reached its limit, and returns whether it did.
fn Model.ban(edit self, now: Int) -> Bool {
  for last in 0..=now {
    for window in @world.rules.windows.sorted_by(window => -window.months) {
      first = last - 2 * window.months + 1
      if @total(first, last, last) < @limit(window, last) { continue }

      helpful = @world.courses.filter(
        tick => first <= tick <= last and @total(first, tick - 1, tick - 1) > 0
      )
      @used_courses.extend(helpful)
      for stop, (happened, _) in @stops {
        if first <= happened <= last { @used_stops.add(stop) }
      }

      @stops.retain((stop, _) => not @used_stops.has(stop))
      recent = @bans.count(ban => now - ban.0 < 2 * (@world.rules.repeat_months else last_tick))
      @bans.push((now, now + 2 * @world.rules.ban_months[min(recent, 2)]))
      @may_drive = false
      return true
    }
  }

  false
}

fn Model.live_through(edit self, now: Int) {
  for ticket in copy @world.tickets {
    if ticket.convicted == now and ticket.points > 0 and not @used_stops.has(ticket.stop) {
      so_far = @stops.get(ticket.stop).map(stop => stop.1) else 0
      @stops[ticket.stop] = (ticket.happened, max(so_far, ticket.points))
    }
  }

  is_granted = now == @world.licensed or (now > @world.licensed and @world.reinstatements.has(now))
  if is_granted and @bans.all(ban => ban.1 <= now) { @may_drive = true }
  while @ban(now) {}
}

fn Model.license(self, now: Int) -> License {
  if @may_drive { return :valid }
  last_end = @bans.map(ban => ban.1).max() else return :not_yet_issued
  if now < last_end { return :banned(date_of(last_end)) }
  if now < @world.licensed { :not_yet_issued } else { :awaiting_reinstatement(date_of(last_end)) }
}

fn Model.expirations(self, window: Window, now: Int) -> List<Expiration> {
  var upcoming = List<Expiration>()
  span = 2 * window.months
  for tick in now + 1..=now + span {
    points = @total(tick - span, now, now) - @total(tick - span + 1, now, now)
    if points != 0 { upcoming.push(Expiration { day: date_of(tick), points }) }
  }

  upcoming
}

test "each day's standing matches the model's" (seed: u64) {
  world = random_world(seed)
  driver = world.driver()
  var model = Model { world }
  for now in 0..=last_tick {
    model.live_through(now)
    found = standing.assess(world.rules, driver, date_of(now))
    expect found.bans.map(ban => (ban.starts, ban.ends() else panic("it ends")))
      == model.bans.map(ban => (date_of(ban.0), date_of(ban.1)))
    expect found.license == model.license(now)
    for balance in found.balances {
      window = balance.count.window
      expect balance.count.points == model.total(now - 2 * window.months + 1, now, now)
      expect balance.count.limit == model.limit(window, now)
      expect balance.expirations == model.expirations(window, now)
    }
  }
}

test "the margin is exactly what a new ticket needs to bring a ban" (seed: u64) {
  world = random_world(seed)
  for now in 0..=last_tick {
    // No other conviction arrives before the new ticket's.
    settled = world.tickets.filter(ticket => ticket.convicted is some(tick) and tick <= now)
    before = standing.assess(world.rules, world.driver(), date_of(now))
    expect before.points_to_ban >= 1
    for points in [before.points_to_ban - 1, before.points_to_ban] {
      tickets = settled + [Ticket { stop: -1, happened: now, points, convicted: now + 1 }]
      after = standing.assess(world.rules, World { ..world, tickets }.driver(), date_of(now + 1))
      expect (after.bans.size > before.bans.size) == (points == before.points_to_ban)
    }
  }
}

test "the warning about pending cases comes true when they're convicted" (seed: u64) {
  world = random_world(seed)
  for now in 0..=last_tick {
    tickets = world.tickets
      .filter(ticket => ticket.happened <= now)
      .map(ticket => Ticket { ..ticket, convicted: min(ticket.convicted else now + 1, now + 1) })
    before = standing.assess(world.rules, world.driver(), date_of(now))
    after = standing.assess(world.rules, World { ..world, tickets }.driver(), date_of(now + 1))
    expect before.pending_would_ban == (after.bans.size > before.bans.size)
  }
}

test "the random worlds often have repeat bans, and bans that use a course" {
  outcomes = List.filled_by(100, seed => {
    world = random_world(u64(seed))
    standing.assess(world.rules, world.driver(), date_of(last_tick)).bans
  })

  expect outcomes.count(bans => bans.is_empty()) >= 10
  expect outcomes.count(bans => bans.size >= 2) >= 20
  expect outcomes.count(
    bans => bans.any(ban => ban.count.entries.any(entry => entry.source is :course(_)))
  ) >= 5
}
