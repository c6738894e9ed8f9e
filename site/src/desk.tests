import test_tabs { css }
import ./helpers/playing { open_game, open_rehearsal, take_chair, try_moves }
import ./helpers/reading { is_rehearsing }

with test_tabs

test "the desk's name and buttons change for a rehearsal" {
  tab = open_game("/?case=3")
  expect tab.attribute(css("#desk"), "aria-label") == "Your move"
  expect tab.texts(css("#desk button"))
    == ["Lights out", "Rehearse", "Replay", "Undo", "Start over", "Hint"]
  tab.click("Rehearse")
  expect tab.attribute(css("#desk"), "aria-label") == "Rehearsal"
  expect tab.texts(css("#desk button")) == ["Try it", "Play it", "Leave", "Replay", "Undo", "Hint"]
}

test "a button keeps the focus as a rehearsal opens and closes" {
  (real, rehearsing) = each(
    ("Lights out", "Try it"),
    ("Rehearse", "Leave"),
    ("Replay", "Replay"),
    ("Undo", "Undo"),
    ("Hint", "Hint"),
  )
  tab = open_game("/?case=3")
  take_chair(tab, 2)
  tab.click("Rehearse")
  try_moves(tab, ["3"])
  tab.focus(rehearsing)
  tab.press("escape")
  expect not is_rehearsing(tab) and tab.is_focused(real)
  tab.press("e")
  expect is_rehearsing(tab) and tab.is_focused(rehearsing)
}

test "Play it is the main button just while the steps would do it" {
  main = css(".choices .primary")
  tab = open_rehearsal(3, ["1"])
  expect tab.texts(main) == ["Try it"]
  try_moves(tab, ["c 3"])
  expect tab.texts(main) == ["Play it"] and tab.is_enabled(main) and tab.is_disabled("Try it")
  tab.click("Change step 2")
  expect tab.texts(main) == ["Try it"] and tab.is_enabled(main)
  tab.press("escape")
  expect tab.texts(main) == ["Play it"]
  tab.press("u")
  expect tab.texts(main) == ["Try it"] and tab.is_enabled(main)
  tab.click("Leave")
  expect tab.texts(main) == ["Lights out"]
}
