// What a tab does when another plays or rehearses. sessions/ has generated sessions of the same.
import test_tabs { wait }
import ../helpers/playing {
  lights_out, move_prop, open_case, open_game, open_rehearsal, take_chair, try_moves,
}
import ../helpers/reading { drawn_seating, is_rehearsing, listed_steps, notebook, prompt }

with test_tabs

test "a tab that was left open doesn't erase the moves that were made in another" {
  (forgotten, other) = (open_game("/?case=9"), open_game("/?case=9"))
  for chair in [2, 3, 4] { take_chair(other, chair) }
  take_chair(forgotten, 5)
  other.reload()
  expect notebook(other)
    == ["1. Take chair 2", "2. Take chair 3", "3. Take chair 4", "4. Take chair 5"]
}

test "the offer belongs to the case, and every tab on it has it" {
  (first, second) = (open_game("/?case=9"), open_game("/?case=9"))
  take_chair(first, 2)
  first.click("Start over")
  open_case(first, 4)
  expect first.is_disabled("Undo")
  expect prompt(second) == "Started over. Undo brings back 1 blackout."
  second.click("Undo")
  open_case(first, 9)
  for tab in [first, second] {
    expect notebook(tab) == ["1. Take chair 2"]
    expect drawn_seating(tab) == [8, 1, 3, 6, 7, 5]
  }
}

test "tabs share the steps, and a change in one calls off a plan only in a rehearsal" {
  (first, second, playing) = (open_rehearsal(3, []), open_rehearsal(3, []), open_game("/?case=3"))
  for tab in [second, playing] { tab.press("6") }
  try_moves(first, ["1"])
  expect listed_steps(second) == ["1. Take chair 1"] and prompt(second).starts_with("Plan step 2")
  expect prompt(playing) == "Your plan: Take chair 6."
  second.press("6")
  take_chair(playing, 1)
  expect is_rehearsing(second) and prompt(second).starts_with("Plan step 2")
  move_prop(playing, "cat", 3)
  lights_out(playing)
  expect not is_rehearsing(second) and second.is_visible("It was the Professor!")
}

test "rehearsing and playing another case in another tab calls nothing off in this rehearsal" {
  (tab, other) = (open_rehearsal(9, ["2", "s 4"]), open_rehearsal(10, []))
  for button in ["Change step 2", "Take chair 7", "Hint"] { tab.click(button) }
  screen = tab.screen()
  try_moves(other, ["3"])
  other.click("Play it")
  wait(4s)
  expect tab.screen() == screen and prompt(tab) == "Your plan: Take chair 7."
}

test "a step's replay is called off when another tab changes the steps or the game" {
  (tab, other) = (open_rehearsal(9, ["2"]), open_game("/?case=9"))
  tab.press("r")
  expect tab.is_visible("Everyone stands")
  if each(true, false) { other.press("e") }
  other.press("l")
  expect not tab.is_visible("Everyone stands") and is_rehearsing(tab)
}

test "a step that's tried in another tab doesn't cut the darkness short, and isn't lost" {
  (first, second) = (open_rehearsal(9, ["2", "3"]), open_rehearsal(9, []))
  first.click("Play it")
  try_moves(second, ["4"])
  expect prompt(first) == "Chairs scrape in the dark…"
  wait(4s)
  first.click("Rehearse")
  expect notebook(first).size == 2 and listed_steps(first) == ["1. Take chair 4"]
}
