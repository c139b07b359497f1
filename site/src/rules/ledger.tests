test "a seed that's picked twice is carried once" {
  var ledger = Ledger(3)
  ledger.move(1, :carried)
  ledger.move(1, :carried)
  expect ledger.load() == 1 and ledger.count(:on_stem) == 2
}

test "only what's still in the pack is stored, and the ants keep what fell" {
  var ledger = Ledger(3)
  ledger.move(0, :carried)
  ledger.move(1, :carried)
  ledger.spill()
  ledger.move(0, :carried)
  ledger.store()
  ledger.spill()
  expect ledger.places == [:fallen, :stored, :on_stem]
}

test "a full pack leaves the seed on its stem" {
  var ledger = Ledger(20)
  for seed in 0..20 { ledger.move(seed, :carried) }
  expect ledger.load() == 16 and ledger.count(:on_stem) == 4
}
