// Adds up what bans have used of each occasion and each course.
part of bans

// Adds up what the bans have used of each occasion and each course.
pub fn used_by_source(bans: [Ban]) -> Map<Source, Int> {
  claim every source: Source { (result.get(source) else 0) == used_points(bans, source) }

  var used = Map<Source, Int>()
  for ban in bans { use_up(edit used, ban.count.entries) }
  used
}

fn use_up(edit used: Map<Source, Int>, entries: [Entry]) {
  claim every source: Source {
    (used.get(source) else 0)
      == ((old used).get(source) else 0) + counting.points_from(entries, source)
  }

  for entry in entries { used.get_or_insert(entry.source, 0) += entry.points }
}

fn give_back(edit used: Map<Source, Int>, entries: [Entry]) {
  claim every source: Source {
    (used.get(source) else 0)
      == ((old used).get(source) else 0) - counting.points_from(entries, source)
  }

  for entry in entries { used.get_or_insert(entry.source, 0) -= entry.points }
}

spec fn is_tally(used: Map<Source, Int>, bans: [Ban]) -> Bool {
  every source: Source { (used.get(source) else 0) == used_points(bans, source) }
}
