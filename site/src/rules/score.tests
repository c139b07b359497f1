test "more seeds is better, and then fewer jumps" {
  kept = Score { seeds: 16, jumps: 14 }
  (seeds, jumps, is_better) = each((17, 30, true), (16, 13, true), (16, 15, false), (15, 1, false))
  offered = Score { seeds, jumps }
  expect better(kept, offered) == if is_better { offered } else { kept }
}

test "a harvest with no jumps gives way only to one at least as large" {
  kept = Score { seeds: 12 }
  expect better(kept, Score { seeds: 11, jumps: 9 }) == kept
  expect better(kept, Score { seeds: 12, jumps: 30 }) == Score { seeds: 12, jumps: 30 }
}
