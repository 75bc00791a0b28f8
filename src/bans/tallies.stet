// Adds up what bans have used of each occasion and each course.
part of bans

pub type Tally { points: Map<Source, Int> = Map() }

table Change | sign: Int {
  use_up     | 1
  give_back  | -1
}

// It's inline because a recount asks this of every course for every ban.
pub inline fn Tally.of(self, source: Source) -> Int { @points.get(source) else 0 }

pub fn used_by_source(bans: [Ban]) -> Tally {
  claim is_tally(result, bans)

  var used = Tally {}
  for ban in bans { used.apply(:use_up, ban.count.entries) }
  used
}

fn Tally.apply(edit self, change: Change, lines: [Entry]) {
  claim every source: Source {
    @of(source) == (old self).of(source) + change.sign * counting.points_from(lines, source)
  }

  for line in lines {
    @points.get_or_insert(line.source, 0) += change.sign * line.points
  }
}
