import test_tabs { css, role, wait }
import ./helpers/playing { open_game, press_keys }
import ./helpers/reading { notebook, prompt }

with test_tabs

test "a case can be solved by keys alone" {
  tab = open_game("/?case=3")
  press_keys(tab, "1 l")
  wait(4s)
  press_keys(tab, "c 3 l")
  wait(4s)
  expect tab.is_visible("It was the Professor!")
  tab.press("u")
  expect prompt(tab).starts_with("3 of 6 in place.")
}

test "keys do nothing in the dark" {
  tab = open_game("/")
  press_keys(tab, "4 l 1 c l u r h escape")
  wait(8s)
  expect notebook(tab) == ["1. Take chair 4"]
  expect prompt(tab).starts_with("4 of 6 in place.") and tab.count(css(".hint")) == 0
}

test "in the dark, keys can't undo or replay an earlier blackout either" {
  tab = open_game("/")
  press_keys(tab, "4 l")
  wait(4s)
  press_keys(tab, "5 l {each("r", "u")}")
  expect prompt(tab) == "Chairs scrape in the dark…" and notebook(tab).size == 1
  wait(4s)
  expect notebook(tab) == ["1. Take chair 4", "2. Take chair 5"]
}

test "an object stays in the hand if its place is taken, and Escape backs out a step at a time" {
  tab = open_game("/")
  press_keys(tab, "c 4 c 7 l")
  expect prompt(tab) == "Choose an empty place for the cat."
  tab.press("escape")
  expect prompt(tab) == "Your plan: Move the cat to chair 4."
  tab.press("escape")
  expect prompt(tab).starts_with("Take any chair")
}

test "the arrows step through a replay, and the focus comes back afterward" {
  tab = open_game("/")
  tab.press("r")
  expect tab.count(css(".account")) == 0
  tab.press("l")
  wait(4s)
  press_keys(tab, "r left right right left")
  expect tab.texts(css(".account h3")) == ["The Duchess takes chair 6"]
  expect tab.texts(css("[aria-current=step] b")) == ["The Duchess"]
  tab.press("escape")
  expect tab.is_focused("Replay")
}

test "keys don't reach the game while the help is open" {
  tab = open_game("/")
  tab.click("How to play")
  expect tab.has_text(role(:dialog), "Pick up the sherry")
  press_keys(tab, "4 escape")
  expect not tab.is_visible(role(:dialog)) and prompt(tab).starts_with("Take any chair")
}

test "the help explains rehearsing, and lists its keys" {
  tab = open_game("/")
  tab.click("How to play")
  for words in ["work out a scheme", "Play it makes real blackouts", "Leave goes back"] {
    expect tab.has_text(role(:dialog), words)
  }

  expect tab.has_text(css(".keys"), "Rehearse") and tab.has_text(css(".keys"), "Try it")
}
