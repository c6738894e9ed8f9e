const toward_2 = Wish { pull: :toward, anchor: 2 }
const away_from_2 = Wish { pull: :away, anchor: 2 }

test "the best chair is taken when it's free" {
  expect choose(toward_2, 5, [0]) == 2
  expect choose(away_from_2, 5, [0]) == 6
}

test "a tie goes to the first chair clockwise, even if the other is closer" {
  expect choose(toward_2, 4, [2]) == 1
  expect choose(toward_2, 0, [2]) == 1
  expect choose(toward_2, 2, [2]) == 3
  expect choose(away_from_2, 0, [6]) == 5
}

test "a suspect whose own chair is in the tie keeps it" {
  expect choose(toward_2, 3, [2]) == 3
  expect choose(away_from_2, 7, [6]) == 7
}

test "the last free chair is taken, however badly it fits" {
  expect choose(toward_2, 0, [0, 1, 2, 3, 4, 5, 7]) == 6
}
