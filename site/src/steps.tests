// Trying steps in a rehearsal, and keeping them.
import test_tabs { css, wait }
import ./helpers/playing { lights_out, move_prop, open_case, open_game, open_rehearsal, press_keys, take_chair, try_moves }
import ./helpers/reading { drawn_seating, in_place, is_rehearsing, listed_steps, notebook, outcomes, prompt, stars_in_casebook }

with test_tabs

test "Rehearse keeps the plan, and Try it shows the outcome with no darkness" {
  tab = open_game("/?case=9")
  tab.press("2")
  expect not is_rehearsing(tab) and not tab.is_visible("Rehearsal")
  tab.press("e")
  expect is_rehearsing(tab) and tab.is_visible("Rehearsal") and not tab.is_visible("Lights out")
  expect prompt(tab) == "Your plan: Take chair 2."
  tab.press("l")
  expect listed_steps(tab) == ["1. Take chair 2"] and outcomes(tab) == in_place([1])
  expect tab.count(css(".darkness.fallen")) == 0 and drawn_seating(tab) == [8, 1, 3, 6, 7, 5]
  expect tab.texts(css(".chairs")) == ["8 → 3", "1 → 5", "3 → 4", "6", "7 → 1", "5 → 8"]
  wait(4s)
  tab.click("Leave")
  expect not is_rehearsing(tab) and drawn_seating(tab) == [4, 3, 8, 2, 5, 7]
  expect tab.texts(css(".tally")) == ["0 blackouts · par 4"] and listed_steps(tab) == []
}

test "a rehearsal can't be opened in the dark, in a replay or at the verdict" {
  tab = open_game("/")
  press_keys(tab, "4 l e")
  expect not is_rehearsing(tab) and tab.is_disabled("Rehearse")
  wait(4s)
  press_keys(tab, "r e escape")
  expect not is_rehearsing(tab)
  take_chair(tab, 1)
  tab.press("e")
  expect not is_rehearsing(tab) and tab.is_visible("It was the Nephew!")
}

test "Escape leaves only when there's nothing else to back out of, and Leave drops the plan" {
  tab = open_rehearsal(9, [])
  press_keys(tab, "c 3 c l escape escape")
  expect prompt(tab) == "Nothing counts here. Plan a move, and try it."
  tab.press("escape")
  expect not is_rehearsing(tab)
  press_keys(tab, "e 2")
  tab.click("Leave")
  expect prompt(tab) == "Take any chair, or move one object on the table."
}

test "a plan that can't follow the steps isn't kept" {
  tab = open_rehearsal(9, ["s 4"])
  press_keys(tab, "escape c 4 e")
  expect prompt(tab) == "Plan step 2, or stay put, and try it."
}

test "a rehearsal that would do it names nobody, earns nothing and takes no more steps" {
  tab = open_rehearsal(3, ["1", "c 3"])
  press_keys(tab, "4 l")
  expect prompt(tab) == "That would do it, in 2 blackouts." and tab.is_disabled("Try it")
  expect tab.count(css(".verdict, .spotlight, .necklace")) == 0 and stars_in_casebook(tab, 3) == 0
  tab.press("u")
  expect listed_steps(tab) == ["1. Take chair 1"] and tab.is_enabled("Try it")
}

test "steps leave the offer alone, and are worked out again as the real room changes" {
  tab = open_game("/?case=9")
  take_chair(tab, 2)
  for button in ["Start over", "Rehearse"] { tab.click(button) }
  screen = tab.screen()
  tab.press("u")
  expect tab.screen() == screen
  try_moves(tab, ["s 4"])
  expect outcomes(tab) == in_place([1])
  tab.click("Leave")
  expect prompt(tab) == "Started over. Undo brings back 1 blackout."
  for button in ["Undo", "Rehearse"] { tab.click(button) }
  expect outcomes(tab) == in_place([2]) and drawn_seating(tab) == [8, 3, 4, 6, 7, 5]
  tab.click("Leave")
  move_prop(tab, "sherry", 4)
  lights_out(tab)
  tab.click("Rehearse")
  expect outcomes(tab) == ["Blocked by the sherry"] and tab.is_disabled("Try it")
  for _ in 0..2 { tab.press("u") }
  expect listed_steps(tab) == [] and notebook(tab).size == 2
}

test "each case keeps its own steps, and opens on the real game" {
  tab = open_rehearsal(9, ["2", ""])
  open_case(tab, 10)
  expect not is_rehearsing(tab)
  tab.click("Rehearse")
  expect listed_steps(tab) == []
  tab.back()
  expect not is_rehearsing(tab)
  tab.click("Rehearse")
  expect listed_steps(tab) == ["1. Take chair 2", "2. Stay put"]
}

test "tabs share the steps, and a change in one calls off a plan only in a rehearsal" {
  (first, second, playing) = (open_rehearsal(3, []), open_rehearsal(3, []), open_game("/?case=3"))
  for tab in [second, playing] { tab.press("6") }
  try_moves(first, ["1"])
  expect listed_steps(second) == ["1. Take chair 1"] and prompt(second).starts_with("Plan step 2")
  expect prompt(playing) == "Your plan: Take chair 6."
  second.press("6")
  take_chair(playing, 1)
  expect is_rehearsing(second) and prompt(second).starts_with("Plan step 2")
  move_prop(playing, "cat", 3)
  lights_out(playing)
  expect not is_rehearsing(second) and second.is_visible("It was the Professor!")
}

test "rehearsing and playing another case in another tab calls nothing off in this rehearsal" {
  (tab, other) = (open_rehearsal(9, ["2", "s 4"]), open_rehearsal(10, []))
  for button in ["Change step 2", "Take chair 7", "Hint"] { tab.click(button) }
  screen = tab.screen()
  try_moves(other, ["3"])
  other.click("Play it")
  wait(4s)
  expect tab.screen() == screen and prompt(tab) == "Your plan: Take chair 7."
}

test "steps can be put in another order, and the focus follows the one that's moved" {
  tab = open_rehearsal(9, ["2", "s 4", "c 3", "t 1"])
  expect outcomes(tab) == in_place([1, 2, 3, 4]) and drawn_seating(tab) == [3, 4, 5, 6, 1, 8]
  expect tab.is_disabled("Move step 1 earlier") and tab.is_disabled("Move step 4 later")
  tab.click("Move step 4 earlier")
  expect outcomes(tab) == in_place([1, 2, 3, 6]) and drawn_seating(tab) == [3, 5, 4, 6, 1, 8]
  expect tab.is_focused("Move step 3 earlier")
  tab.click("Move step 1 later")
  expect tab.is_focused("Move step 2 later")
  expect listed_steps(tab) == [
    "1. Move the sherry to chair 4",
    "2. Take chair 2",
    "3. Move the trifle to chair 1",
    "4. Move the cat to chair 3",
  ]
  tab.click("Move step 2 earlier")
  expect tab.is_focused("Move step 1 later")
}

test "removing a step can block the next, which can then be changed, and it all outlasts a reload" {
  tab = open_rehearsal(11, ["t 1", "c 4", "s 5", "c 2"])
  expect outcomes(tab) == in_place([2, 1, 1, 6])
  tab.click("Remove step 1")
  expect outcomes(tab) == ["Blocked by the trifle", "Not reached", "Not reached"]
  expect drawn_seating(tab) == [1, 4, 8, 2, 5, 6] and tab.is_disabled("Try it")
  expect prompt(tab) == "Step 1 is blocked. Change, move or remove it."
    and tab.is_disabled("Play it")
  expect tab.is_disabled("Change step 2") and tab.is_enabled("Move step 2 earlier")
  tab.click("Change step 1")
  try_moves(tab, ["c 3"])
  expect outcomes(tab) == in_place([1, 0, 2]) and drawn_seating(tab) == [2, 4, 5, 6, 1, 7]
  tab.reload()
  expect not is_rehearsing(tab) and tab.texts(css(".tally"))[0].starts_with("0 blackouts")
  tab.click("Rehearse")
  expect listed_steps(tab)
    == ["1. Move the cat to chair 3", "2. Move the sherry to chair 5", "3. Move the cat to chair 2"]
}

test "Change shows the room before its step, with nothing planned, until it's called off" {
  tab = open_rehearsal(9, ["2", "s 4"])
  tab.press("5")
  tab.click("Change step 2")
  expect prompt(tab) == "Change step 2: plan a move, or stay put, and try it."
  expect drawn_seating(tab) == [8, 1, 3, 6, 7, 5] and tab.is_visible("The sherry, at chair 2")
  press_keys(tab, "7 escape")
  expect prompt(tab).starts_with("Change step 2")
  if each(true, false) { tab.press("escape") } else { tab.click("Change step 2") }
  expect prompt(tab).starts_with("Plan step 3") and drawn_seating(tab) == [8, 3, 4, 6, 7, 5]
}

test "a change is called off when the steps move under it, in this tab or another" {
  (tab, other) = (open_rehearsal(9, ["2", "s 4"]), open_rehearsal(9, []))
  tab.click("Change step 2")
  tab.press("7")
  [tab, other][each(0, 1)].click(each("Remove step 2", "Move step 1 later", "Undo"))
  expect prompt(tab).starts_with("Plan step") and tab.count(css(".changing")) == 0
}

test "Rehearse leaves an object in the hand only if there's room for another step" {
  no_room = "There’s no room for more steps. Change or remove one."
  tab = open_game("/?case=9")
  press_keys(tab, "c e")
  expect is_rehearsing(tab) and prompt(tab) == "Choose an empty place for the cat."
  tab.press("3")
  for _ in 0..8 { tab.press("l") }
  expect listed_steps(tab)[0] == "1. Move the cat to chair 3"
  expect outcomes(tab) == in_place([1, 2, 2, 2, 2, 2, 2, 2]) and prompt(tab) == no_room
  press_keys(tab, "escape s")
  expect prompt(tab) == "Choose an empty place for the sherry."
  tab.press("e")
  expect tab.count(css(".held")) == 0 and prompt(tab) == no_room
  tab.press("u")
  expect prompt(tab) == "Plan step 8, or stay put, and try it."
}

test "a change and its plan outlast the replay of another step" {
  tab = open_rehearsal(9, ["2", "s 4"])
  for button in ["Change step 2", "Take chair 7", "Replay step 1"] { tab.click(button) }
  tab.press("escape")
  expect prompt(tab) == "Your plan: Take chair 7."
  tab.press("l")
  expect listed_steps(tab) == ["1. Take chair 2", "2. Take chair 7"]
  expect outcomes(tab) == in_place([1, 0]) and drawn_seating(tab) == [8, 3, 2, 4, 6, 5]
}
