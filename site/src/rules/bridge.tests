import ./samples { perched }

test "a bowed stem leads to the neighbor that it touches" {
  expect find(perched(1, 390)) is some(crossing) and crossing.onto.stem.id == 2
}

test "there's no crossing from a stem that's only bent" { expect find(perched(1, 260)) is none }
