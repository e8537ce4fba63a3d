// The player's best results, and the stars that they earn.
import json { Json }

pub type Stars = Int where 1 <= it <= 3

// A win within this many shouts of par still earns two stars.
pub const leeway = 3

pub fn stars_for(shouts: Size, par: Size) -> Stars {
  claim (result == 3) == (shouts <= par)
  claim (result == 1) == (shouts > par + 3)

  if shouts <= par { 3 } else if shouts - par <= leeway { 2 } else { 1 }
}

// The fewest shouts in which each puzzle has been won, by its key.
pub type Progress { pub readonly best: Map<Text, Size> = Map() }

pub Progress is Json

pub fn Progress.new() -> Progress { Progress {} }

pub fn Progress.record(edit self, puzzle: Str, shouts: Size) {
  claim @best.get(puzzle) == min(shouts, (old @best).get(puzzle) else shouts)
  claim every key, _ in @best { key == puzzle or @best.get(key) == (old @best).get(key) }

  // No win is ever forgotten, or replaced by a worse one.
  claim every key, fewest in old @best { @best.get(key) is some(now) and now <= fewest }

  @best[puzzle] = min(shouts, @best.get(puzzle) else shouts)
}
