// Opening a rehearsal, trying steps in it, and leaving or playing it.
import test_tabs { css, wait }
import ../helpers/playing {
  lights_out, move_prop, open_case, open_game, open_rehearsal, press_keys, take_chair, try_moves,
}
import ../helpers/reading {
  drawn_seating, in_place, is_rehearsing, listed_steps, notebook, outcomes, prompt,
  stars_in_casebook,
}

with test_tabs

test "Rehearse keeps the plan, and Try it shows the outcome with no darkness" {
  tab = open_game("/?case=9")
  tab.press("2")
  expect not is_rehearsing(tab) and not tab.is_visible("Rehearsal")
  tab.press("e")
  expect is_rehearsing(tab) and tab.is_visible("Rehearsal") and not tab.is_visible("Lights out")
  expect prompt(tab) == "Your plan: Take chair 2."
  tab.press("l")
  expect listed_steps(tab) == ["1. Take chair 2"] and outcomes(tab) == in_place([1])
  expect tab.count(css(".darkness.fallen")) == 0 and drawn_seating(tab) == [8, 1, 3, 6, 7, 5]
  expect tab.texts(css(".chairs")) == ["8 → 3", "1 → 5", "3 → 4", "6", "7 → 1", "5 → 8"]
  wait(4s)
  tab.click("Leave")
  expect not is_rehearsing(tab) and drawn_seating(tab) == [4, 3, 8, 2, 5, 7]
  expect tab.texts(css(".tally")) == ["0 blackouts · par 4"] and listed_steps(tab) == []
}

test "a rehearsal can't be opened in the dark, in a replay or at the verdict" {
  tab = open_game("/")
  press_keys(tab, "4 l e")
  expect not is_rehearsing(tab) and tab.is_disabled("Rehearse")
  wait(4s)
  press_keys(tab, "r e escape")
  expect not is_rehearsing(tab)
  take_chair(tab, 1)
  tab.press("e")
  expect not is_rehearsing(tab) and tab.is_visible("It was the Nephew!")
}

test "Escape leaves only when there's nothing else to back out of, and Leave drops the plan" {
  tab = open_rehearsal(9, [])
  press_keys(tab, "c 3 c l escape escape")
  expect prompt(tab) == "Nothing counts here. Plan a move, and try it."
  tab.press("escape")
  expect not is_rehearsing(tab)
  press_keys(tab, "e 2")
  tab.click("Leave")
  expect prompt(tab) == "Take any chair, or move one object on the table."
}

test "a plan that can't follow the steps isn't kept" {
  tab = open_rehearsal(9, ["s 4"])
  press_keys(tab, "escape c 4 e")
  expect prompt(tab) == "Plan step 2, or stay put, and try it."
}

test "Rehearse leaves an object in the hand only if there's room for another step" {
  no_room = "There’s no room for more steps. Change or remove one."
  tab = open_game("/?case=9")
  press_keys(tab, "c e")
  expect is_rehearsing(tab) and prompt(tab) == "Choose an empty place for the cat."
  tab.press("3")
  for _ in 0..8 { tab.press("l") }
  expect listed_steps(tab)[0] == "1. Move the cat to chair 3"
  expect outcomes(tab) == in_place([1, 2, 2, 2, 2, 2, 2, 2]) and prompt(tab) == no_room
  press_keys(tab, "escape s")
  expect prompt(tab) == "Choose an empty place for the sherry."
  tab.press("e")
  expect tab.count(css(".held")) == 0 and prompt(tab) == no_room
  tab.press("u")
  expect prompt(tab) == "Plan step 8, or stay put, and try it."
}

test "a rehearsal that would do it names nobody, earns nothing and takes no more steps" {
  tab = open_rehearsal(3, ["1", "c 3"])
  press_keys(tab, "4 l")
  expect prompt(tab) == "That would do it, in 2 blackouts." and tab.is_disabled("Try it")
  expect tab.count(css(".verdict, .spotlight, .necklace")) == 0 and stars_in_casebook(tab, 3) == 0
  tab.press("u")
  expect listed_steps(tab) == ["1. Take chair 1"] and tab.is_enabled("Try it")
}

test "steps leave the offer alone, and are worked out again as the real room changes" {
  tab = open_game("/?case=9")
  take_chair(tab, 2)
  for button in ["Start over", "Rehearse"] { tab.click(button) }
  screen = tab.screen()
  tab.press("u")
  expect tab.screen() == screen
  try_moves(tab, ["s 4"])
  expect outcomes(tab) == in_place([1])
  tab.click("Leave")
  expect prompt(tab) == "Started over. Undo brings back 1 blackout."
  for button in ["Undo", "Rehearse"] { tab.click(button) }
  expect outcomes(tab) == in_place([2]) and drawn_seating(tab) == [8, 3, 4, 6, 7, 5]
  tab.click("Leave")
  move_prop(tab, "sherry", 4)
  lights_out(tab)
  tab.click("Rehearse")
  expect outcomes(tab) == ["Blocked by the sherry"] and tab.is_disabled("Try it")
  for _ in 0..2 { tab.press("u") }
  expect listed_steps(tab) == [] and notebook(tab).size == 2
}

test "each case keeps its own steps, and opens on the real game" {
  tab = open_rehearsal(9, ["2", ""])
  open_case(tab, 10)
  expect not is_rehearsing(tab)
  tab.click("Rehearse")
  expect listed_steps(tab) == []
  tab.back()
  expect not is_rehearsing(tab)
  tab.click("Rehearse")
  expect listed_steps(tab) == ["1. Take chair 2", "2. Stay put"]
}

test "four steps are played in one darkness, and Undo takes them back one at a time" {
  tab = open_rehearsal(9, ["2", "s 4", "c 3", "t 1"])
  tab.click("Move step 4 earlier")
  expect prompt(tab) == "That would do it, in 4 blackouts."
  expect tab.count(css(".verdict")) == 0 and stars_in_casebook(tab, 9) == 0
  tab.click("Play it")
  wait(3100ms)
  expect prompt(tab) == "Chairs scrape in the dark…" and not is_rehearsing(tab)
  expect notebook(tab) == [] and stars_in_casebook(tab, 9) == 0
  wait(200ms)
  expect tab.is_visible("It was the Nephew!") and tab.count(css(".score .earned")) == 3
  expect tab.texts(css(".placed")) == in_place([1, 2, 3, 6]) and stars_in_casebook(tab, 9) == 3
  tab.click("Replay blackout 3")
  expect tab.has_text(css(".account p"), "Your move was: Move the trifle to chair 1.")
  press_keys(tab, "escape u")
  expect notebook(tab).size == 3 and drawn_seating(tab) == [8, 3, 4, 6, 1, 7]
  tab.click("Rehearse")
  expect listed_steps(tab) == [] and tab.is_disabled("Play it")
}

test "the steps follow the real blackouts, and one that isn't reached isn't played" {
  tab = open_game("/?case=3")
  take_chair(tab, 1)
  tab.click("Rehearse")
  try_moves(tab, ["6", "t 4"])
  expect outcomes(tab) == in_place([0, 0])
  tab.click("Change step 1")
  expect drawn_seating(tab) == [8, 5, 2, 3, 4, 6]
  try_moves(tab, ["c 3"])
  expect outcomes(tab) == ["6 of 6 in place", "Not reached"] and tab.is_disabled("Change step 2")
  expect prompt(tab) == "That would do it, in 2 blackouts."
  tab.click("Play it")
  wait(4s)
  expect tab.is_visible("It was the Professor!") and tab.count(css(".score .earned")) == 3
  expect notebook(tab) == ["1. Take chair 1", "2. Move the cat to chair 3"]
}

test "staying put is played in whichever chair the detective has, and eight steps are the most" {
  tab = open_rehearsal(9, ["2", ""])
  expect listed_steps(tab)[1] == "2. Stay put" and drawn_seating(tab) == [8, 3, 1, 6, 7, 5]
  tab.click("Change step 1")
  try_moves(tab, ["3"])
  expect drawn_seating(tab) == [8, 2, 1, 7, 6, 5]
  tab.click("Play it")
  wait(4s)
  expect notebook(tab) == ["1. Take chair 3", "2. Stay in chair 3"]
  for button in ["Start over", "Rehearse"] { tab.click(button) }
  for _ in 0..8 { tab.click("Try it") }
  tab.press("l")
  expect drawn_seating(tab) == [8, 3, 2, 5, 7, 6] and listed_steps(tab).size == 8
  expect tab.is_disabled("Try it")
  tab.click("Change step 8")
  expect tab.is_enabled("Try it")
}

test "every step counts from the start of the darkness, in every tab" {
  (first, second) = (open_rehearsal(3, []), open_rehearsal(3, []))
  try_moves(first, ["1", "c 3"])
  expect listed_steps(second) == ["1. Take chair 1", "2. Move the cat to chair 3"]
  first.click("Play it")
  wait(1s)
  first.reload()
  for tab in [first, second] {
    expect tab.is_visible("It was the Professor!") and tab.count(css(".score .earned")) == 3
    expect tab.texts(css(".tally")) == ["2 blackouts · par 2"] and not is_rehearsing(tab)
  }
}

test "steps can be tried and played even if nothing can be saved" {
  tab = open_game("/?case=3")
  tab.set_storage_full(true)
  tab.press("e")
  try_moves(tab, ["1", "c 3"])
  tab.click("Play it")
  wait(4s)
  expect tab.is_visible("It was the Professor!")
}
