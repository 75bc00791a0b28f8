// Compares the library with a slow model that lives through each tick of a random world in turn.
// The model calls none of the library's code.
import time { Date }
import ./license { License }
import ./policy { Window }
import ./standing { Expiration }
import ./worlds {
  Ticket, World, random_world, random_world_of_appeals, random_world_of_courses,
  random_world_of_freed_credit, random_world_of_hearings, random_world_of_retrials,
}

// What a ban used of a stop, or of the course on `tick` if there's no stop.
pub data Line { tick: Int, stop: Int?, points: Int }

// The ticks of a ban's window, and the limit that it reached.
pub data Span { first: Int, last: Int, limit: Int }

// What a ban gets from those that it replaces.
pub data Relief { time_off: Int = 0, most_months: Int? = none }

// Time off may put the end on a day that isn't a tick.
pub data ModelBan {
  starts: Int,
  months: Int,
  ends: Date,
  relief: Relief,
  span: Span,
  lines: List<Line>,
}

pub data ModelSetAside { ban: ModelBan, decided: Int, replaced: Int? = none }

pub data Model {
  world: World,
  stops: Map<Int, (Int, Int)> = Map(),   // When each stop happened, and its unused points.
  worst_tickets: Map<Int, Int> = Map(),  // The most points that each stop stands convicted for.
  used_credit: Map<Int, Int> = Map(),    // How much of each course the bans have used.
  bans: List<ModelBan> = [],
  set_aside: List<ModelSetAside> = [],
  may_drive: Bool = false,
}

fn Model.after(self, start: Int, months: Int) -> Int { @world.timeline.after(start, months) }

fn Model.limit(self, window: Window, tick: Int) -> Int {
  is_new = tick < @after(@world.licensed, @world.rules.new_driver_months)
  if is_new { window.new_driver_limit } else { window.limit }
}

// Returns the earliest tick whose points haven't expired by `last`.
fn Model.window_start(self, window: Window, last: Int) -> Int {
  var first = 0
  while @after(first, window.months) <= last { first += 1 }
  first
}

fn Model.credit(self, course: Int) -> Int {
  @world.rules.course_points - (@used_credit.get(course) else 0)
}

// Credit can't be banked, so the total is that of the worst run of days that ends at `last`.
fn Model.total(self, first: Int, last: Int) -> Int {
  stops = @stops.values().filter(stop => first <= stop.0 <= last)
  var worst = 0
  for (from, _) in stops {
    earned = stops.filter(stop => from <= stop.0).sum(stop => stop.1)
    credit = @world.courses.filter(tick => from < tick <= last).sum(tick => @credit(tick))
    worst = max(worst, earned - credit)
  }

  worst
}

// Imposes one ban if a window has reached its limit, and returns whether it did.
fn Model.ban(edit self, now: Int) -> Bool {
  for last in 0..=now {
    for window in @world.rules.windows.sorted_by(window => -window.months) {
      first = @window_start(window, last)
      if @total(first, last) < @limit(window, last) { continue }

      taken_off = @world.courses
        .filter(tick => first <= tick <= last)
        .map(tick => (tick, min(@credit(tick), @total(first, tick - 1))))
      var lines = taken_off
        .filter(course => course.1 > 0)
        .map(((tick, points)) => Line { tick, stop: none, points })
      for stop, (tick, points) in @stops {
        if first <= tick <= last and points > 0 { lines.push(Line { tick, stop, points }) }
      }

      relief = @replace_set_aside(now, lines)
      span = Span { first, last, limit: @limit(window, last) }
      @add_ban(now, relief, span, lines.sorted_by(line => line.tick))
      @may_drive = false
      return true
    }
  }

  false
}

// Marks those set aside that a new ban replaces, and returns the most days and months of any.
fn Model.replace_set_aside(edit self, now: Int, lines: [Line]) -> Relief {
  offenses = lines.filter(line => line.stop is not none)
  var relief = Relief {}
  for edit aside in @set_aside {
    if (aside.replaced else now) < now { continue }
    if offenses.any(line => line.tick >= aside.decided) { continue }
    if not offenses.any(line => aside.ban.lines.any(had => had.stop == line.stop)) { continue }

    aside.replaced = now
    days = @world.date(aside.ban.starts).through(@world.date(aside.decided))
    served = days.count(day => day < aside.ban.ends and day < @world.date(aside.decided))
    relief.time_off = max(relief.time_off, served + aside.ban.relief.time_off)
    relief.most_months = max(relief.most_months else 0, aside.ban.months)
  }

  relief
}

pub fn Model.usual_months(self, starts: Int) -> Int {
  recent = List
    .filled_by(starts, tick => tick)
    .count(
      tick => @bans.any(ban => ban.starts == tick)
        and not (@world.rules.repeat_months is some(months) and @after(tick, months) <= starts)
    )
  @world.rules.ban_months[min(recent, 2)]
}

fn Model.add_ban(edit self, starts: Int, relief: Relief, span: Span, take lines: List<Line>) {
  for line in lines {
    if line.stop is some(stop) {
      @stops[stop].1 -= line.points
    } else {
      @used_credit.get_or_insert(line.tick, 0) += line.points
    }
  }

  var months = @usual_months(starts)
  if relief.most_months is some(most) and most < months { months = most }
  full_end = @world.date(@after(starts, months))
  ends = max(full_end.plus_days(-relief.time_off) else panic("it's a date"), @world.date(starts))
  @bans.push(ModelBan { starts, months, ends, relief, span, lines })
}

// Counts just the stops among `lines`, with the credit that the bans so far and `later` leave.
pub fn Model.total_with_free_credit(self, span: Span, lines: [Line], later: [ModelBan]) -> Int {
  var trial = Model { world: @world, used_credit: @used_credit }
  for line in lines {
    if line.stop is some(stop) { trial.stops[stop] = (line.tick, line.points) }
  }

  for line in later.flat_map(ban => ban.lines) {
    if line.stop is none { trial.used_credit.get_or_insert(line.tick, 0) += line.points }
  }

  trial.total(span.first, span.last)
}

// Returns the model with all that the bans have used given back.
pub fn Model.without_bans(self, now: Int) -> Model {
  var cleared = Model { world: @world, set_aside: @set_aside }
  cleared.add_convictions(now)
  cleared
}

// Returns as much of a ban's lines as it can still take.
pub fn Model.cut_lines(self, ban: ModelBan) -> List<Line> {
  var lines = List<Line>(), total = 0
  for line in ban.lines {
    most = if line.stop is some(stop) { @stops.get(stop).map(left => left.1) else 0 } else { total }
    points = min(line.points, most)
    total += if line.stop is none { -points } else { points }
    if points > 0 { lines.push(Line { ..line, points }) }
  }

  lines
}

pub fn Model.recount_ban(edit self, ban: ModelBan, later: [ModelBan], now: Int) {
  lines = @cut_lines(ban)
  if @total_with_free_credit(ban.span, lines, later) >= ban.span.limit {
    @add_ban(ban.starts, ban.relief, ban.span, lines)
  } else {
    @set_aside.push(ModelSetAside { ban, decided: now })
  }
}

// Gives everything back, and lets each ban in turn take what it still can.
fn Model.recount(edit self, now: Int) {
  before = @bans
  self = @without_bans(now)
  for at, ban in before { @recount_ban(ban, before[at + 1..], now) }
  for tick in 0..now { @grant_license(tick) }
}

fn Model.add_convictions(edit self, now: Int) {
  for ticket in @world.tickets.filter(ticket => ticket.stands(now)) {
    points = if ticket.plea is some(code) {
      Int(@world.rules.schedule[code])
    } else {
      ticket.points
    }

    rise = points - (@worst_tickets.get(ticket.stop) else 0)
    if rise > 0 {
      @worst_tickets[ticket.stop] = points
      @stops.get_or_insert(ticket.stop, (ticket.happened, 0)).1 += rise
    }
  }
}

fn Model.grant_license(edit self, now: Int) {
  is_granted = now == @world.licensed or (now > @world.licensed and @world.reinstatements.has(now))
  if is_granted and @bans.all(ban => ban.ends <= @world.date(now)) { @may_drive = true }
}

pub fn Model.has_reversal(self, now: Int) -> Bool {
  @world.tickets.any(ticket => ticket.reversed == now)
}

pub fn Model.live_through(edit self, now: Int) {
  @add_convictions(now)
  if @has_reversal(now) { @recount(now) }
  while @ban(now) {}
  @grant_license(now)
}

fn Model.license(self, now: Int) -> License {
  if @may_drive { return :valid }
  last_end = @bans.map(ban => ban.ends).max() else return :not_yet_issued
  if @world.date(now) < last_end { return :banned(last_end) }
  if now < @world.licensed { return :not_yet_issued }
  :awaiting_reinstatement(last_end)
}

fn Model.expirations(self, window: Window, now: Int) -> List<Expiration> {
  var upcoming = List<Expiration>(), before = @total(@window_start(window, now), now)
  for tick in now + 1..=@after(now, window.months) {
    left = @total(@window_start(window, tick), now)
    if left != before {
      upcoming.push(Expiration { day: @world.date(tick), points: before - left })
    }

    before = left
  }

  upcoming
}

fn compare_with_model(world: World) {
  var model = Model { world }
  for now in 0..=world.timeline.last_tick {
    model.live_through(now)
    found = world.standing_at(now)
    expect found.bans.map(ban => (ban.starts, ban.ends() else panic("it ends")))
      == model.bans.map(ban => (world.date(ban.starts), ban.ends))
    expect found.bans.map(ban => (Int(ban.months), Int(ban.already_served)))
      == model.bans.map(ban => (ban.months, ban.relief.time_off))
    expect found.bans.map(
      ban => ban.count.entries.map(line => (line.day, Int(line.points))).sorted()
    ) == model.bans.map(ban => ban.lines.map(line => (world.date(line.tick), line.points)).sorted())
    expect found.set_aside.map(aside => (aside.starts, aside.decided))
      == model.set_aside
        .map(aside => (world.date(aside.ban.starts), world.date(aside.decided)))
        .sorted()
    expect found.license == model.license(now)
    expect found.balances.map(balance => balance.count.window)
      == world.rules.windows.sorted_by(window => -window.months)
    for balance in found.balances {
      window = balance.count.window
      expect balance.count.points == model.total(model.window_start(window, now), now)
      expect balance.count.limit == model.limit(window, now)
      expect balance.expirations == model.expirations(window, now)
    }
  }
}

test "each day's standing matches the model's" (seed: u64) {
  compare_with_model(random_world(seed))
}

test "each day's standing matches the model's when there are many courses" (seed: u64) {
  compare_with_model(random_world_of_courses(seed))
}

test "each day's standing matches the model's when cases are heard together" (seed: u64) {
  compare_with_model(random_world_of_hearings(seed))
}

test "each day's standing matches the model's when there are appeals" (seed: u64) {
  compare_with_model(random_world_of_appeals(seed))
}

test "each day's standing matches the model's when there are many retrials" (seed: u64) {
  compare_with_model(random_world_of_retrials(seed))
}

test "each day's standing matches the model's when appeals free course credit" (seed: u64) {
  compare_with_model(random_world_of_freed_credit(seed))
}

// Returns the tickets as they're known on `now`, without those that have been dismissed.
fn known_tickets(world: World, now: Int) -> List<Ticket> {
  world.tickets
    .filter(ticket => ticket.happened <= now < (ticket.dismissed else now + 1))
    .map(ticket => if ticket.stands(now) {
      Ticket { ..ticket, reversed: none }
    } else if now < (ticket.convicted else now + 1) {
      Ticket { ..ticket, convicted: none, plea: none, dismissed: none, reversed: none }
    } else {
      ticket
    })
}

fn with_and_without_appeals(seed: u64) -> List<World> {
  [random_world(seed), random_world_of_appeals(seed)]
}

fn new_ticket(now: Int, points: Int) -> Ticket {
  Ticket { name: "New", stop: -1, happened: now, code: "new", points, convicted: now + 1 }
}

// Returns how many bans there are once a ticket from `now` is convicted, before any other is.
fn bans_after_ticket(world: World, now: Int, points: Int) -> Int {
  settled = known_tickets(world, now).filter(ticket => ticket.convicted is not none)
  World { ..world, tickets: settled + [new_ticket(now, points)] }.standing_at(now + 1).bans.size
}

test "the margin is exactly what a new ticket needs to bring a ban" (seed: u64) {
  world = each(with_and_without_appeals(seed))
  for now in 0..=world.timeline.last_tick {
    before = world.standing_at(now)
    expect before.points_to_ban >= 1
    expect bans_after_ticket(world, now, before.points_to_ban - 1) == before.bans.size
    expect bans_after_ticket(world, now, before.points_to_ban) > before.bans.size
  }
}

test "one ticket away names the lightest in the schedule that does bring a ban" (seed: u64) {
  world = each(with_and_without_appeals(seed))
  weights = Set.of(world.rules.schedule.values()).keys().sorted()
  for now in 0..=world.timeline.last_tick {
    before = world.standing_at(now)
    expect before.lightest_ban_ticket
      == weights.first_where(points => bans_after_ticket(world, now, points) > before.bans.size)
  }
}

// The cases that are pending on `now` are convicted on the next tick, and so is each of `added`.
fn bans_after_hearing(world: World, now: Int, added: [Ticket]) -> Int {
  tickets = known_tickets(world, now)
    .map(ticket => Ticket { ..ticket, convicted: ticket.convicted else now + 1 })
  World { ..world, tickets: tickets + added }.standing_at(now + 1).bans.size
}

test "the warning about pending cases comes true when they're convicted" (seed: u64) {
  world = each(with_and_without_appeals(seed))
  for now in 0..=world.timeline.last_tick {
    before = world.standing_at(now)
    expect before.pending_would_ban == (bans_after_hearing(world, now, []) > before.bans.size)
  }
}

test "pending cases leave a driver one ticket away just when one more does bring a ban" (
  seed: u64,
) {
  world = each(with_and_without_appeals(seed))
  weights = Set.of(world.rules.schedule.values()).keys()
  for now in 0..=world.timeline.last_tick {
    before = world.standing_at(now)
    is_warned = known_tickets(world, now).any(ticket => ticket.convicted is none)
      and bans_after_hearing(world, now, []) == before.bans.size
      and weights.any(
        points => bans_after_hearing(world, now, [new_ticket(now, points)]) > before.bans.size
      )
    expect before.pending_would_leave_one_ticket_away == is_warned
  }
}
