// A screen reader finds in words all that the picture shows of the puzzle.
import test_tabs { BrowserTab }
import ./helpers { open_game, take_chair, try_moves }

with test_tabs

fn expect_my_chair(tab: BrowserTab, chair: Int) {
  for other in 1..=8 {
    expect tab.screen().contains("You are in chair {other}.") == (other == chair)
  }
}

test "a screen reader is told where I am, and the fire and the window" {
  tab = open_game("/?case=4")
  expect_my_chair(tab, 6)
  expect tab.is_visible("The fire is behind chair 8.")
  expect tab.is_visible("The window is behind chair 2.")
  tab.click("Take chair 3")
  expect_my_chair(tab, 3)
  tab.press("escape")
  expect_my_chair(tab, 6)
  for chair in [3, 1] { take_chair(tab, chair) }
  expect_my_chair(tab, 1)
  tab.click("Replay blackout 1")
  expect_my_chair(tab, 3)
  for button in ["Close", "Rehearse"] { tab.click(button) }
  try_moves(tab, ["7"])
  expect_my_chair(tab, 7)
  tab.click("Leave")
  expect_my_chair(tab, 1)
}
