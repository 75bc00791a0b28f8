// Works out a driver's bans, by replaying the convictions and reversals in order of their days.
// The steps of the replay are in bans/. The rules that its claims name are in spec/, and whatever
// only serves a proof is in lemmas/.
part bans/breaches, bans/ledger, bans/lengths, bans/recounts, bans/replacements, bans/tallies
part spec/breaches, spec/lengths, spec/recounts, spec/replacements, spec/replay, spec/used_points
part lemmas/bans, lemmas/days, lemmas/lengths, lemmas/recounts, lemmas/reversals
part lemmas/same_bans, lemmas/time_off, lemmas/used_points

import time { Date }
import ./calendar { Months }
import ./counting { Count, Entry, Source }
import ./history { Driver }
import ./policy { Points, Policy }

// Returns the bans that have started by `today`, as they are at the end of that day.
pub fn imposed(rules: Policy, driver: Driver, today: Date) -> Ledger {
  // Each ban that stands reaches its limit, and together they use no more than an occasion's worst
  // standing conviction, or a course's credit.
  claim every ban in result.bans { is_founded(rules, driver, ban.count) }
  claim every source: Source {
    used_points(result.bans, source) <= worth(rules, driver, today, source)
  }

  // Until a reversal has it recounted, a ban has just the count that was due, given those before
  // it, and so nothing that they used.
  claim every at, ban in result.bans {
    if history.no_reversal_between(driver, ban.starts, today) {
      due(rules, driver, result.bans[..at], ban.starts) == ban.count
    }
  }

  claim every at, ban in result.bans {
    if history.no_reversal_between(driver, ban.starts, today) {
      every entry in ban.count.entries {
        is_available(rules, driver, result.bans[..at], ban.starts, entry)
      }
    }
  }

  claim every ban in result.bans { ban.starts <= today and is_decision_day(driver, ban.starts) }
  claim every at, ban in result.bans {
    usual = rules.ban_length(repeat_days(rules, result.bans[..at], ban.starts))
    ban.months == min(usual, ban.ceiling else usual)
  }

  // No ceiling takes a ban below the length of a first one.
  claim every ban in result.bans { ban.months >= rules.ban_months[0] }
  claim every at, ban in result.bans {
    every earlier in result.bans[..at] { earlier.starts <= ban.starts }
  }

  // Only a ban that replaces another gets time off, and it gets just what was served under that
  // one.
  claim every ban in result.bans {
    has_earned_its_time_off(driver, ban, result.set_aside, today)
  }

  // No ban is missed or late. Once a day's bans have started, no more are due.
  claim every day: Date {
    if day <= today and history.no_reversal_between(driver, day, today) {
      is_settled(rules, driver, started_by(result.bans, day), day)
    }
  }

  // The lemmas that compare two days or two histories start from this.
  claim decision_days(driver, today) returns _
  claim replayed(rules, driver, decision_days(driver, today)) == result

  var ledger = Ledger {}
  days = decision_days(driver, today)
  for done, day in days {
    invariant replayed(rules, driver, days[..done]) == ledger
    invariant every ban in ledger.bans { days[..done].has(ban.starts) }
    invariant are_sound(rules, driver, ledger.bans)
    invariant are_as_due(rules, driver, ledger.bans, days[..done], today)
    invariant none_is_too_short(rules, ledger)
    invariant is_time_off_earned(driver, ledger, today)
    invariant if done == 0 {
      ledger.bans.is_empty()
    } else {
      overdraw_nothing(rules, driver, ledger.bans, days[done - 1])
    }

    spec before = ledger
    ledger = after_day(rules, driver, ledger, day)
    proof {
      a_day_invents_no_older_ban(rules, driver, before, ledger, day)
      a_day_keeps_bans_sound(rules, driver, before, ledger, day)
      a_day_keeps_bans_as_due(rules, driver, before, ledger, days, done, today)
      a_day_makes_none_too_short(rules, driver, before, ledger, day)
      a_day_gives_only_earned_time_off(rules, driver, before, ledger, day, today)
      a_day_overdraws_nothing(rules, driver, before, ledger, days[max(done - 1, 0)], day)
    }
  }

  proof if days.last() is some(last) { only_a_reversal_lowers_worth(rules, driver, last, today) }
  proof no_day_is_missed(rules, driver, ledger.bans, days, today)
  ledger
}

// Takes all of a day's decisions together.
fn after_day(rules: Policy, driver: Driver, take ledger: Ledger, day: Date) -> Ledger {
  claim is_next(rules, driver, old ledger, result, day)

  if driver.has_reversal_on(day) {
    (kept, set_aside) = recount_bans(rules, driver, ledger.bans, day)
    proof a_recount_invents_no_ban(rules, driver, ledger.bans, [], kept, set_aside, day)
    ledger.bans = kept
    ledger.set_aside += set_aside
    ledger.unreplaced += set_aside
  }

  ledger.add_due_bans(rules, driver, day)
  ledger
}

// One day's decisions can leave enough points for more than one ban.
fn Ledger.add_due_bans(edit self, rules: Policy, driver: Driver, day: Date) {
  claim (old @bans).is_prefix_of(@bans)
    and are_due_from(rules, driver, @bans, (old @bans).size, day)
  claim is_settled(rules, driver, @bans, day)
  claim @set_aside == old @set_aside
  claim hands_on_relief_once(@bans[(old @bans).size..], old @unreplaced, @unreplaced)
  claim every ban in @bans[(old @bans).size..] { is_within_longest_replaced(ban, old @unreplaced) }

  first_new = @bans.size
  loop {
    // Each new ban was due given those before it, and may replace the same ones as the others.
    invariant are_due_from(rules, driver, @bans, first_new, day)
    invariant every ban in @bans[first_new..] { has_relief(ban, @unreplaced) }

    count = due(rules, driver, @bans, day) else break
    @bans.push(new_ban(rules, @bans, @unreplaced, count, day))
  }

  // This comes last, since several bans of one day may all replace the same one.
  retire_replaced(edit @unreplaced, @bans[first_new..])
}

// Returns the days up to `today` that have a conviction or a reversal, in order.
fn decision_days(driver: Driver, today: Date) -> List<Date> {
  claim every day: Date {
    result.has(day) == (day <= today and is_decision_day(driver, day))
  }

  claim every i in 0..result.size {
    every j in 0..i { result[j] < result[i] }
  }

  convictions = driver.occasions.flat_map(
    occasion => occasion.offenses.filter_map(offense => offense.convicted)
  )
  reversals =
    driver.occasions.flat_map(occasion => occasion.offenses.filter_map(offense => offense.reversed))
  prove every day: Date { convictions.has(day) == was_convicted_on(driver, day) }
  prove every day: Date { reversals.has(day) == driver.has_reversal_on(day) }
  Set.of(convictions + reversals).keys().filter(day => day <= today).sorted()
}
