// Compares the library with a slow model that lives through each tick of a random world in turn.
// The model calls none of the library's code.
import ./license { License }
import ./policy { Window }
import ./standing { Expiration, Standing }
import ./worlds { Ticket, World, random_world, random_world_of_courses, random_world_of_hearings }

data Model {
  world: World,
  stops: Map<Int, (Int, Int)> = Map(),   // When each stop happened, and its unused points.
  worst_tickets: Map<Int, Int> = Map(),  // The most points that each stop has been convicted for.
  used_credit: Map<Int, Int> = Map(),    // How much of each course the bans have used.
  bans: List<(Int, Int)> = [],           // When each one starts and ends.
  may_drive: Bool = false,
}

fn Model.after(self, start: Int, months: Int) -> Int { @world.timeline.after(start, months) }

fn Model.limit(self, window: Window, tick: Int) -> Int {
  is_new = tick < @after(@world.licensed, @world.rules.new_driver_months)
  if is_new { window.new_driver_limit } else { window.limit }
}

// Returns the earliest tick whose points haven't expired by `last`.
fn Model.window_start(self, window: Window, last: Int) -> Int {
  var first = 0
  while @after(first, window.months) <= last { first += 1 }
  first
}

fn Model.credit(self, course: Int) -> Int {
  @world.rules.course_points - (@used_credit.get(course) else 0)
}

// Credit can't be banked, so the total is that of the worst run of days that ends at `last`.
fn Model.total(self, first: Int, last: Int) -> Int {
  stops = @stops.values().filter(stop => first <= stop.0 <= last)
  var worst = 0
  for (from, _) in stops {
    earned = stops.filter(stop => from <= stop.0).sum(stop => stop.1)
    credit = @world.courses.filter(tick => from < tick <= last).sum(tick => @credit(tick))
    worst = max(worst, earned - credit)
  }

  worst
}

// Imposes one ban if a window has reached its limit, and returns whether it did.
fn Model.ban(edit self, now: Int) -> Bool {
  for last in 0..=now {
    for window in @world.rules.windows.sorted_by(window => -window.months) {
      first = @window_start(window, last)
      if @total(first, last) < @limit(window, last) { continue }

      taken_off = @world.courses
        .filter(tick => first <= tick <= last)
        .map(tick => (tick, min(@credit(tick), @total(first, tick - 1))))
      for (tick, points) in taken_off { @used_credit.get_or_insert(tick, 0) += points }
      @stops.retain((_, stop) => not (first <= stop.0 <= last))
      recent = List
        .filled_by(now, tick => tick)
        .count(
          tick => @bans.any(ban => ban.0 == tick)
            and not (@world.rules.repeat_months is some(months) and @after(tick, months) <= now)
        )
      @bans.push((now, @after(now, @world.rules.ban_months[min(recent, 2)])))
      @may_drive = false
      return true
    }
  }

  false
}

fn Model.live_through(edit self, now: Int) {
  for ticket in copy @world.tickets {
    rise = ticket.points - (@worst_tickets.get(ticket.stop) else 0)
    if ticket.convicted == now and rise > 0 {
      @worst_tickets[ticket.stop] = ticket.points
      @stops.get_or_insert(ticket.stop, (ticket.happened, 0)).1 += rise
    }
  }

  is_granted = now == @world.licensed or (now > @world.licensed and @world.reinstatements.has(now))
  if is_granted and @bans.all(ban => ban.1 <= now) { @may_drive = true }
  while @ban(now) {}
}

fn Model.license(self, now: Int) -> License {
  if @may_drive { return :valid }
  last_end = @bans.map(ban => ban.1).max() else return :not_yet_issued
  if now < last_end { return :banned(@world.date(last_end)) }
  if now < @world.licensed { return :not_yet_issued }
  :awaiting_reinstatement(@world.date(last_end))
}

fn Model.expirations(self, window: Window, now: Int) -> List<Expiration> {
  var upcoming = List<Expiration>(), before = @total(@window_start(window, now), now)
  for tick in now + 1..=@after(now, window.months) {
    left = @total(@window_start(window, tick), now)
    if left != before {
      upcoming.push(Expiration { day: @world.date(tick), points: before - left })
    }

    before = left
  }

  upcoming
}

fn standing_on(world: World, tick: Int) -> Standing {
  standing.assess(world.rules, world.driver(), world.date(tick))
}

fn compare_with_model(world: World) {
  var model = Model { world }
  for now in 0..=world.timeline.last_tick {
    model.live_through(now)
    found = standing_on(world, now)
    expect found.bans.map(ban => (ban.starts, ban.ends() else panic("it ends")))
      == model.bans.map(ban => (world.date(ban.0), world.date(ban.1)))
    expect found.license == model.license(now)
    expect found.balances.map(balance => balance.count.window)
      == world.rules.windows.sorted_by(window => -window.months)
    for balance in found.balances {
      window = balance.count.window
      expect balance.count.points == model.total(model.window_start(window, now), now)
      expect balance.count.limit == model.limit(window, now)
      expect balance.expirations == model.expirations(window, now)
    }
  }
}

test "each day's standing matches the model's" (seed: u64) {
  compare_with_model(random_world(seed))
}

test "each day's standing matches the model's when there are many courses" (seed: u64) {
  compare_with_model(random_world_of_courses(seed))
}

test "each day's standing matches the model's when cases are heard together" (seed: u64) {
  compare_with_model(random_world_of_hearings(seed))
}

fn new_ticket(now: Int, points: Int) -> Ticket {
  Ticket { name: "New", stop: -1, happened: now, code: "new", points, convicted: now + 1 }
}

// Returns how many bans there are once a ticket from `now` is convicted, before any other is.
fn bans_after_ticket(world: World, now: Int, points: Int) -> Int {
  settled = world.tickets.filter(ticket => ticket.convicted is some(tick) and tick <= now)
  standing_on(World { ..world, tickets: settled + [new_ticket(now, points)] }, now + 1).bans.size
}

test "the margin is exactly what a new ticket needs to bring a ban" (seed: u64) {
  world = random_world(seed)
  for now in 0..=world.timeline.last_tick {
    before = standing_on(world, now)
    expect before.points_to_ban >= 1
    expect bans_after_ticket(world, now, before.points_to_ban - 1) == before.bans.size
    expect bans_after_ticket(world, now, before.points_to_ban) > before.bans.size
  }
}

test "one ticket away names the lightest in the schedule that does bring a ban" (seed: u64) {
  world = random_world(seed)
  weights = Set.of(world.rules.schedule.values()).keys().sorted()
  for now in 0..=world.timeline.last_tick {
    before = standing_on(world, now)
    expect before.lightest_ban_ticket
      == weights.first_where(points => bans_after_ticket(world, now, points) > before.bans.size)
  }
}

// The cases that are pending on `now` are convicted on the next tick, and so is each of `added`.
fn bans_after_hearing(world: World, now: Int, added: [Ticket]) -> Int {
  tickets = world.tickets
    .filter(ticket => ticket.happened <= now)
    .map(ticket => Ticket { ..ticket, convicted: min(ticket.convicted else now + 1, now + 1) })
  standing_on(World { ..world, tickets: tickets + added }, now + 1).bans.size
}

test "the warning about pending cases comes true when they're convicted" (seed: u64) {
  world = random_world(seed)
  for now in 0..=world.timeline.last_tick {
    before = standing_on(world, now)
    expect before.pending_would_ban == (bans_after_hearing(world, now, []) > before.bans.size)
  }
}

test "pending cases leave a driver one ticket away just when one more does bring a ban" (
  seed: u64,
) {
  world = random_world(seed)
  weights = Set.of(world.rules.schedule.values()).keys()
  for now in 0..=world.timeline.last_tick {
    before = standing_on(world, now)
    is_warned = world.tickets.any(
      ticket => ticket.happened <= now < (ticket.convicted else now + 1)
    )
      and bans_after_hearing(world, now, []) == before.bans.size
      and weights.any(
        points => bans_after_hearing(world, now, [new_ticket(now, points)]) > before.bans.size
      )
    expect before.pending_would_leave_one_ticket_away == is_warned
  }
}

fn final_standings() -> List<Standing> {
  List.filled_by(100, seed => {
    world = random_world(u64(seed))
    standing_on(world, world.timeline.last_tick)
  })
}

test "the random worlds often have repeat bans, and bans that use a course" {
  outcomes = final_standings().map(found => found.bans)
  expect outcomes.count(bans => bans.is_empty()) >= 10
  expect outcomes.count(bans => bans.size >= 2) >= 20
  expect outcomes.count(
    bans => bans.any(ban => ban.count.entries.any(entry => entry.source is :course(_)))
  ) >= 5
}

test "the worlds of hearings often have bans that start together, and a later one" {
  together = List.filled_by(100, seed => random_world_of_hearings(u64(seed))).count(world => {
    days = standing_on(world, world.timeline.last_tick).bans.map(ban => ban.starts)
    days.any(day => days.count(other => other == day) > 1 and days.any(later => day < later))
  })

  expect together >= 10
}

test "the random worlds often have an occasion that two bans draw on" {
  sharing = final_standings().count(found => {
    sources = found.bans
      .flat_map(ban => ban.count.entries.map(entry => entry.source))
      .filter(source => source is :occasion(_))
    Set.of(sources).size < sources.size
  })

  expect sharing >= 10
}

test "the random worlds often meet a short month, a leap day and a driver one ticket away" {
  standings = final_standings()
  periods = standings
    .flat_map(found => found.bans)
    .map(ban => (ban.starts, ban.ends() else panic("it ends")))
  expect periods.count(((starts, ends)) => ends.day < starts.day) >= 5
  expect periods.any(((starts, _)) => starts.month == 2 and starts.day == 29)
  expect periods.any(((_, ends)) => ends.month == 2 and ends.day == 29)
  expect 20 <= standings.count(found => found.lightest_ban_ticket is not none) <= 80
}
