// Checks that the random worlds often reach the rarer turns of the rules. A failure here means that
// the tests which draw those worlds have become weaker, and not that a rule is broken.
import time
import ./model { Model }
import ./standing { Standing }
import ./worlds {
  World, random_world, random_world_of_appeals, random_world_of_freed_credit,
  random_world_of_hearings, random_world_of_retrials,
}

// Checks that each of `turns` is met at least `times` times, in the worlds of the first `seeds`.
fn check_often(turns: [Str], times: Int, seeds: Size, turns_in: fn(u64) -> List<Text>) {
  var seen = List<Text>()
  for seed in 0..seeds { seen += turns_in(u64(seed)) }
  for turn in turns { expect seen.count(one => one == turn) >= times }
}

fn final_standing(world: World) -> Standing { world.standing_at(world.timeline.last_tick) }

fn final_standings() -> List<Standing> {
  List.filled_by(100, seed => final_standing(random_world(u64(seed))))
}

test "the random worlds often have repeat bans, and bans that use a course" {
  outcomes = final_standings().map(found => found.bans)
  expect outcomes.count(bans => bans.is_empty()) >= 10
  expect outcomes.count(bans => bans.size >= 2) >= 20
  expect outcomes.count(
    bans => bans.any(ban => ban.count.entries.any(entry => entry.source is :course(_)))
  ) >= 5
}

test "the worlds of hearings often have bans that start together, and a later one" {
  together = List.filled_by(100, seed => random_world_of_hearings(u64(seed))).count(world => {
    days = final_standing(world).bans.map(ban => ban.starts)
    days.any(day => days.count(other => other == day) > 1 and days.any(later => day < later))
  })

  expect together >= 10
}

test "the random worlds often have an occasion that two bans draw on" {
  sharing = final_standings().count(found => {
    sources = found.bans
      .flat_map(ban => ban.count.entries.map(entry => entry.source))
      .filter(source => source is :occasion(_))
    Set.of(sources).size < sources.size
  })

  expect sharing >= 10
}

test "the random worlds often meet a short month, a leap day and a driver one ticket away" {
  standings = final_standings()
  periods = standings
    .flat_map(found => found.bans)
    .map(ban => (ban.starts, ban.ends() else panic("it ends")))
  expect periods.count(((starts, ends)) => ends.day < starts.day) >= 5
  expect periods.any(((starts, _)) => starts.month == 2 and starts.day == 29)
  expect periods.any(((_, ends)) => ends.month == 2 and ends.day == 29)
  expect 20 <= standings.count(found => found.lightest_ban_ticket is not none) <= 80
}

fn appeal_turns(world: World) -> List<Text> {
  var seen = List<Text>()
  for now in Set.of(world.tickets.filter_map(ticket => ticket.reversed)) {
    if not (0 < now <= world.timeline.last_tick) { continue }
    after = world.standing_at(now)
    if after.set_aside.any(aside => aside.decided == world.date(now)) {
      seen.push(if after.bans.any(ban => ban.starts == world.date(now)) { "new" } else { "aside" })
    }

    for was in world.standing_at(now - 1).bans {
      ban = after.bans.first_where(
        ban => ban.starts == was.starts and ban.count.last_day == was.count.last_day
      ) else continue
      if ban.count != was.count { seen.push("cut") }
      if ban.months < was.months { seen.push("shorter") }
    }
  }

  seen
}

test "the worlds of appeals often set a ban aside, cut one, shorten one and bring a new one" {
  check_often(["aside", "cut", "shorter", "new"], times: 15, seeds: 300, seed => {
    appeal_turns(random_world_of_appeals(seed))
  })
}

fn time_off_turns(world: World) -> List<Text> {
  var seen = List<Text>()
  found = final_standing(world)
  for ban in found.bans {
    if not found.set_aside.any(aside => aside.decided <= ban.starts) { continue }
    seen.push(
      if ban.already_served == 0 {
        "none"
      } else if ban.ends() == ban.starts {
        "all"
      } else {
        "some"
      }
    )
  }

  if found.set_aside.any(
    aside => aside.days_served > time.days_between(aside.starts, aside.decided)
  ) {
    seen.push("several")
  }

  seen
}

test "the worlds of retrials often have time off, of all of a ban or from several appeals" {
  check_often(["none", "some", "all", "several"], times: 30, seeds: 300, seed => {
    time_off_turns(random_world_of_retrials(seed))
  })
}

fn ceiling_turns(world: World) -> List<Text> {
  var seen = List<Text>(), model = Model { world }
  last_tick = world.timeline.last_tick
  reversals = world.tickets.filter_map(ticket => ticket.reversed)
  for now in 0..=last_tick { model.live_through(now) }
  for ban in model.bans {
    ceiling = ban.relief.most_months else continue
    usual = model.usual_months(ban.starts)
    if usual < ceiling { seen.push("loose") }
    if usual <= ceiling { continue }
    seen.push("binds")
    if reversals.any(tick => ban.starts < tick <= last_tick) { seen.push("recounted") }
  }

  seen
}

test "the worlds of retrials often have a ceiling that binds, even after a recount" {
  check_often(["loose", "binds", "recounted"], times: 15, seeds: 300, seed => {
    ceiling_turns(random_world_of_retrials(seed))
  })
}

// Steps through the recount that the model is about to make, to see what free credit does in it.
fn credit_turns_in_recount(before: Model, now: Int) -> List<Text> {
  var seen = List<Text>(), trial = before.without_bans(now)
  for at, ban in before.bans {
    later = before.bans[at + 1..]
    lines = trial.cut_lines(ban)
    as_cut = lines.sum(line => if line.stop is none { -line.points } else { line.points })
    with_credit = trial.total_with_free_credit(ban.span, lines, later)
    if ban.span.limit <= with_credit < as_cut { seen.push("stands despite credit") }
    if with_credit < ban.span.limit <= as_cut { seen.push("falls to credit") }
    trial.recount_ban(ban, later, now)
  }

  seen
}

// A world counts once for each turn, however many of its recounts take it.
fn credit_turns(world: World) -> List<Text> {
  var seen = Set<Text>(), model = Model { world }
  for now in 0..=world.timeline.last_tick {
    if model.has_reversal(now) { seen.extend(credit_turns_in_recount(model, now)) }
    model.live_through(now)
  }

  seen.keys()
}

test "the worlds of freed credit often have a ban that falls to it, or stands despite it" {
  check_often(["falls to credit", "stands despite credit"], times: 15, seeds: 100, seed => {
    credit_turns(random_world_of_freed_credit(seed))
  })
}
