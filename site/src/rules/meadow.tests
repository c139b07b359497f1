import ./samples { small_meadow }

test "no two stems share a seed" {
  meadow = small_meadow()
  expect meadow.seed_count == 14
  expect meadow.stems.flat_map(stem => stem.seeds) == List.filled_by(14, seed => seed)
}

test "the ground is stone, soil, water or home" {
  meadow = small_meadow()
  grounds = [130.0, 300.0, 1300.0, 1689.0, 1690.0].map(x => meadow.ground(x))
  expect grounds == [:stone, :soil, :water, :soil, :home]
  expect meadow.surface(130.0).y == 70.0 and meadow.surface(300.0).y == 0.0
  expect meadow.dry_footing(1390.0) == 1185.0 and meadow.dry_footing(300.0) == 300.0
}

test "a seed falls from where it hung" {
  // This is the last of four, 80 mm from the tip of a stem that stands almost straight.
  place = small_meadow().where_it_grew(8) else panic("no stem has it")
  expect place.x.is_near(600.0, 5.0) and place.y.is_near(320.0, 0.1)
}
