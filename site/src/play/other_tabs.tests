import test_tabs
import ../helpers/playing { open_game, take_chair }
import ../helpers/reading { notebook }

with test_tabs

test "a tab that was left open doesn't erase the moves that were made in another" {
  (forgotten, other) = (open_game("/?case=9"), open_game("/?case=9"))
  for chair in [2, 3, 4] { take_chair(other, chair) }
  take_chair(forgotten, 5)
  other.reload()
  expect notebook(other)
    == ["1. Take chair 2", "2. Take chair 3", "3. Take chair 4", "4. Take chair 5"]
}
