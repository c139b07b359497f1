test "a seed that's picked twice is carried once" {
  var harvest = Harvest(3)
  harvest.move(1, :carried)
  harvest.move(1, :carried)
  expect harvest.load() == 1 and harvest.count(:on_stem) == 2
}

test "only what's still in the pack is stored, and the ants keep what fell" {
  var harvest = Harvest(3)
  harvest.move(0, :carried)
  harvest.move(1, :carried)
  harvest.spill()
  harvest.move(0, :carried)
  harvest.store()
  harvest.spill()
  expect harvest.places == [:fallen, :stored, :on_stem]
}

test "a full pack leaves the seed on its stem" {
  var harvest = Harvest(20)
  for seed in 0..20 { harvest.move(seed, :carried) }
  expect harvest.load() == 16 and harvest.count(:on_stem) == 4
}
