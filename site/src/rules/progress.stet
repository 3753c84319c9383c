// What's kept between games: the most stamps that she has won on each street.
import json { Json }
import ./route { Level }
import ./stamps { StampCount }

pub data Progress { best: Map<Text, Int> = Map() }
Progress is Json

// A save can be damaged. A count that she couldn't have won is passed over here, and not refused by
// the type, so that it doesn't cost her the other streets' stamps.
pub fn Progress.stamps(self, level: Level) -> Int {
  claim 0 <= result <= 3

  StampCount.of(@best.get(level.name) else 0) else 0
}

pub fn Progress.total(self) -> Int { Level.all.sum(level => @stamps(level)) }

pub fn Progress.record(edit self, level: Level, stamps: StampCount) {
  claim @stamps(level) == max(stamps, (old self).stamps(level))
  claim every other: Level { other == level or @stamps(other) == (old self).stamps(other) }

  // A bad night never takes away what she won before.
  claim every other: Level { @stamps(other) >= (old self).stamps(other) }

  if stamps > @stamps(level) { @best[level.name] = stamps }
}

// The first street that she hasn't got right, or else the last of all.
pub fn Progress.furthest(self) -> Level {
  Level.all.first_where(level => @stamps(level) == 0) else :dead_end
}

pub fn Progress.has_reached(self, level: Level) -> Bool {
  claim result == every earlier: Level { Int(earlier) >= Int(level) or @stamps(earlier) >= 1 }

  Int(level) <= Int(@furthest())
}
