// Moving, changing and removing a rehearsal's steps.
import test_tabs { css }
import ./helpers/playing { open_rehearsal, press_keys, try_moves }
import ./helpers/reading { drawn_seating, in_place, is_rehearsing, listed_steps, outcomes, prompt }

with test_tabs

test "steps can be put in another order, and the focus follows the one that's moved" {
  tab = open_rehearsal(9, ["2", "s 4", "c 3", "t 1"])
  expect outcomes(tab) == in_place([1, 2, 3, 4]) and drawn_seating(tab) == [3, 4, 5, 6, 1, 8]
  expect tab.is_disabled("Move step 1 earlier") and tab.is_disabled("Move step 4 later")
  tab.click("Move step 4 earlier")
  expect outcomes(tab) == in_place([1, 2, 3, 6]) and drawn_seating(tab) == [3, 5, 4, 6, 1, 8]
  expect tab.is_focused("Move step 3 earlier")
  tab.click("Move step 1 later")
  expect tab.is_focused("Move step 2 later")
  expect listed_steps(tab) == [
    "1. Move the sherry to chair 4",
    "2. Take chair 2",
    "3. Move the trifle to chair 1",
    "4. Move the cat to chair 3",
  ]
  tab.click("Move step 2 earlier")
  expect tab.is_focused("Move step 1 later")
}

test "removing a step can block the next, which can then be changed, and it all outlasts a reload" {
  tab = open_rehearsal(11, ["t 1", "c 4", "s 5", "c 2"])
  expect outcomes(tab) == in_place([2, 1, 1, 6])
  tab.click("Remove step 1")
  expect outcomes(tab) == ["Blocked by the trifle", "Not reached", "Not reached"]
  expect drawn_seating(tab) == [1, 4, 8, 2, 5, 6] and tab.is_disabled("Try it")
  expect prompt(tab) == "Step 1 is blocked. Change, move or remove it."
    and tab.is_disabled("Play it")
  expect tab.is_disabled("Change step 2") and tab.is_enabled("Move step 2 earlier")
  tab.click("Change step 1")
  try_moves(tab, ["c 3"])
  expect outcomes(tab) == in_place([1, 0, 2]) and drawn_seating(tab) == [2, 4, 5, 6, 1, 7]
  tab.reload()
  expect not is_rehearsing(tab) and tab.texts(css(".tally"))[0].starts_with("0 blackouts")
  tab.click("Rehearse")
  expect listed_steps(tab)
    == ["1. Move the cat to chair 3", "2. Move the sherry to chair 5", "3. Move the cat to chair 2"]
}

test "Change shows the room before its step, with nothing planned, until it's called off" {
  tab = open_rehearsal(9, ["2", "s 4"])
  tab.press("5")
  tab.click("Change step 2")
  expect prompt(tab) == "Change step 2: plan a move, or stay put, and try it."
  expect drawn_seating(tab) == [8, 1, 3, 6, 7, 5] and tab.is_visible("The sherry, at chair 2")
  press_keys(tab, "7 escape")
  expect prompt(tab).starts_with("Change step 2")
  if each(true, false) { tab.press("escape") } else { tab.click("Change step 2") }
  expect prompt(tab).starts_with("Plan step 3") and drawn_seating(tab) == [8, 3, 4, 6, 7, 5]
}

test "a change is called off when the steps move under it, in this tab or another" {
  (tab, other) = (open_rehearsal(9, ["2", "s 4"]), open_rehearsal(9, []))
  tab.click("Change step 2")
  tab.press("7")
  [tab, other][each(0, 1)].click(each("Remove step 2", "Move step 1 later", "Undo"))
  expect prompt(tab).starts_with("Plan step") and tab.count(css(".changing")) == 0
}

test "a change and its plan outlast the replay of another step" {
  tab = open_rehearsal(9, ["2", "s 4"])
  for button in ["Change step 2", "Take chair 7", "Replay step 1"] { tab.click(button) }
  tab.press("escape")
  expect prompt(tab) == "Your plan: Take chair 7."
  tab.press("l")
  expect listed_steps(tab) == ["1. Take chair 2", "2. Take chair 7"]
  expect outcomes(tab) == in_place([1, 0]) and drawn_seating(tab) == [8, 3, 2, 4, 6, 5]
}
