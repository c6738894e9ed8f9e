// One press acts once, even if the key is held or the click is double.
import test_tabs { BrowserTab, css, wait }
import ./helpers {
  in_place, lights_out, listed_steps, move_prop, notebook, open_game, open_rehearsal, outcomes,
  take_chair,
}

with test_tabs

fn hold(tab: BrowserTab, key: Str) {
  tab.key_down(key)
  for _ in 0..10 { tab.key_repeat(key) }
  tab.key_up(key)
}

test "holding U after Play again brings the game back, and undoes none of it" {
  tab = open_game("/?case=3")
  take_chair(tab, 1)
  move_prop(tab, "cat", 3)
  lights_out(tab)
  tab.click("Play again")
  hold(tab, "u")
  expect notebook(tab) == ["1. Take chair 1", "2. Move the cat to chair 3"]
  expect tab.has_text(css(".score"), "Solved in 2 blackouts. Nobody could do it in fewer.")
  tab.press("u")
  expect notebook(tab) == ["1. Take chair 1"]
}

test "a double click on Undo takes back one blackout, and a later click takes another" {
  tab = open_game("/?case=3")
  for chair in [2, 3, 4] { take_chair(tab, chair) }
  tab.double_click("Undo")
  expect notebook(tab) == ["1. Take chair 2", "2. Take chair 3"]
  wait(2s)
  tab.click("Undo")
  expect notebook(tab) == ["1. Take chair 2"]
}

test "in a rehearsal, a double click on Undo or a held L acts once, but quick presses all count" {
  tab = open_rehearsal(3, ["1", "2", "3"])
  tab.double_click("Undo")
  expect listed_steps(tab) == ["1. Take chair 1", "2. Take chair 2"]
  expect outcomes(tab) == in_place([3, 0])
  for key in ["u", "u"] { tab.press(key) }
  expect listed_steps(tab) == []
  tab.press("1")
  hold(tab, "l")
  expect listed_steps(tab) == ["1. Take chair 1"]
}
