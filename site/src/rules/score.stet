// What a journey earned, and which of two harvests is the better.
import json { Json }

// A harvest from before jumps were kept has none.
pub data Score { seeds: Int, jumps: Int? = none }
Score is Json

// More seeds is better, and then fewer jumps. Any number of jumps is better than none.
pub fn better(kept: Score?, offered: Score) -> Score {
  claim result == offered or result == kept

  // A best harvest never gets worse, and a better one is never passed over.
  claim result.is_as_good_as(offered)
  claim if kept is some(best) { result.is_as_good_as(best) }

  best = kept else return offered
  if offered.seeds != best.seeds {
    return if offered.seeds > best.seeds { offered } else { best }
  }

  to_beat = best.jumps else return offered
  if offered.jumps is some(jumps) and jumps < to_beat { offered } else { best }
}

spec fn Score.is_as_good_as(self, other: Score) -> Bool {
  @seeds >= other.seeds
    and if @seeds == other.seeds and other.jumps is some(theirs) {
      @jumps is some(ours) and ours <= theirs
    } else {
      true
    }
}
