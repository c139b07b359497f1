// The best harvest in each meadow, which the browser keeps.
import json { Json }
import storage
import ./keeping
import ./rules/levels { Level }
import ./rules/score { Score, better }
import ./rules/strength { Load }

// Both slots are by the meadow's name in Level. Players' browsers have the slots' names too.
data BestScores { best: Map<Text, Score> = Map() }
BestScores is Json

live saved = storage.slot("harvests", BestScores {})

// These are from before jumps were kept, and are only read. They have a slot to themselves because
// an older page that's still open would write over any harvest that it couldn't read.
data OldSeedCounts { best: Map<Text, Load> = Map() }
OldSeedCounts is Json

live old_counts = storage.slot("records", OldSeedCounts {})

// There's none until he has stayed with a seed.
pub fn best(level: Level) -> Score? {
  without_jumps = Score { seeds: @old_counts.value.best.get(level.name) else 0 }
  found = better(@saved.value.best.get(level.name), without_jumps)
  if found.seeds > 0 { found } else { none }
}

pub fn enter(level: Level, earned: Score) {
  if not keeping.is_up_to_date() { return }
  @saved.change(it => it.best[level.name] = better(it.best.get(level.name), earned))
}
