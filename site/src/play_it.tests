// Play it makes real blackouts of a rehearsal's steps.
import test_tabs { css, wait }
import ./helpers/playing { open_game, open_rehearsal, press_keys, take_chair, try_moves }
import ./helpers/reading { drawn_seating, in_place, is_rehearsing, listed_steps, notebook, outcomes, prompt, stars_in_casebook }

with test_tabs

test "four steps are played in one darkness, and Undo takes them back one at a time" {
  tab = open_rehearsal(9, ["2", "s 4", "c 3", "t 1"])
  tab.click("Move step 4 earlier")
  expect prompt(tab) == "That would do it, in 4 blackouts."
  expect tab.count(css(".verdict")) == 0 and stars_in_casebook(tab, 9) == 0
  tab.click("Play it")
  wait(3100ms)
  expect prompt(tab) == "Chairs scrape in the dark…" and not is_rehearsing(tab)
  expect notebook(tab) == [] and stars_in_casebook(tab, 9) == 0
  wait(200ms)
  expect tab.is_visible("It was the Nephew!") and tab.count(css(".score .earned")) == 3
  expect tab.texts(css(".placed")) == in_place([1, 2, 3, 6]) and stars_in_casebook(tab, 9) == 3
  tab.click("Replay blackout 3")
  expect tab.has_text(css(".account p"), "Your move was: Move the trifle to chair 1.")
  press_keys(tab, "escape u")
  expect notebook(tab).size == 3 and drawn_seating(tab) == [8, 3, 4, 6, 1, 7]
  tab.click("Rehearse")
  expect listed_steps(tab) == [] and tab.is_disabled("Play it")
}

test "Play it is the main button just while the steps would do it" {
  main = css(".choices .primary")
  tab = open_rehearsal(3, ["1"])
  expect tab.texts(main) == ["Try it"]
  try_moves(tab, ["c 3"])
  expect tab.texts(main) == ["Play it"] and tab.is_enabled(main) and tab.is_disabled("Try it")
  tab.click("Change step 2")
  expect tab.texts(main) == ["Try it"] and tab.is_enabled(main)
  tab.press("escape")
  expect tab.texts(main) == ["Play it"]
  tab.press("u")
  expect tab.texts(main) == ["Try it"] and tab.is_enabled(main)
  tab.click("Leave")
  expect tab.texts(main) == ["Lights out"]
}

test "the steps follow the real blackouts, and one that isn't reached isn't played" {
  tab = open_game("/?case=3")
  take_chair(tab, 1)
  tab.click("Rehearse")
  try_moves(tab, ["6", "t 4"])
  expect outcomes(tab) == in_place([0, 0])
  tab.click("Change step 1")
  expect drawn_seating(tab) == [8, 5, 2, 3, 4, 6]
  try_moves(tab, ["c 3"])
  expect outcomes(tab) == ["6 of 6 in place", "Not reached"] and tab.is_disabled("Change step 2")
  expect prompt(tab) == "That would do it, in 2 blackouts."
  tab.click("Play it")
  wait(4s)
  expect tab.is_visible("It was the Professor!") and tab.count(css(".score .earned")) == 3
  expect notebook(tab) == ["1. Take chair 1", "2. Move the cat to chair 3"]
}

test "staying put is played in whichever chair the detective has, and eight steps are the most" {
  tab = open_rehearsal(9, ["2", ""])
  expect listed_steps(tab)[1] == "2. Stay put" and drawn_seating(tab) == [8, 3, 1, 6, 7, 5]
  tab.click("Change step 1")
  try_moves(tab, ["3"])
  expect drawn_seating(tab) == [8, 2, 1, 7, 6, 5]
  tab.click("Play it")
  wait(4s)
  expect notebook(tab) == ["1. Take chair 3", "2. Stay in chair 3"]
  for button in ["Start over", "Rehearse"] { tab.click(button) }
  for _ in 0..8 { tab.click("Try it") }
  tab.press("l")
  expect drawn_seating(tab) == [8, 3, 2, 5, 7, 6] and listed_steps(tab).size == 8
  expect tab.is_disabled("Try it")
  tab.click("Change step 8")
  expect tab.is_enabled("Try it")
}

test "every step counts from the start of the darkness, in every tab" {
  (first, second) = (open_rehearsal(3, []), open_rehearsal(3, []))
  try_moves(first, ["1", "c 3"])
  expect listed_steps(second) == ["1. Take chair 1", "2. Move the cat to chair 3"]
  first.click("Play it")
  wait(1s)
  first.reload()
  for tab in [first, second] {
    expect tab.is_visible("It was the Professor!") and tab.count(css(".score .earned")) == 3
    expect tab.texts(css(".tally")) == ["2 blackouts · par 2"] and not is_rehearsing(tab)
  }
}

test "a step that's tried in another tab doesn't cut the darkness short, and isn't lost" {
  (first, second) = (open_rehearsal(9, ["2", "3"]), open_rehearsal(9, []))
  first.click("Play it")
  try_moves(second, ["4"])
  expect prompt(first) == "Chairs scrape in the dark…"
  wait(4s)
  first.click("Rehearse")
  expect notebook(first).size == 2 and listed_steps(first) == ["1. Take chair 4"]
}

test "steps can be tried and played even if nothing can be saved" {
  tab = open_game("/?case=3")
  tab.set_storage_full(true)
  tab.press("e")
  try_moves(tab, ["1", "c 3"])
  tab.click("Play it")
  wait(4s)
  expect tab.is_visible("It was the Professor!")
}
