// Every tab shares what's saved, so these play in two at once.
import test_tabs { BrowserTab, css }
import ./helpers { lights_out, open_game }

with test_tabs

fn take_chair(tab: BrowserTab, chair: Int) {
  tab.click("Take chair {chair}")
  lights_out(tab)
}

test "a tab that was left open doesn't erase the moves that were made in another" {
  (forgotten, other) = (open_game("/?case=9"), open_game("/?case=9"))
  for chair in [2, 3, 4] { take_chair(other, chair) }
  take_chair(forgotten, 5)
  other.reload()
  expect other.texts(css(".move"))
    == ["1. Take chair 2", "2. Take chair 3", "3. Take chair 4", "4. Take chair 5"]
}
