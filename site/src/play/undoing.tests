// Undo brings back the blackouts that Start over or Play again erased.
import test_tabs { css, wait }
import ../helpers/playing { lights_out, move_prop, open_game, take_chair }
import ../helpers/reading { drawn_seating, notebook, prompt }

with test_tabs

test "Play again can be undone after a reload, and Undo then goes back a blackout at a time" {
  tab = open_game("/?case=3")
  take_chair(tab, 1)
  move_prop(tab, "cat", 3)
  lights_out(tab)
  expect tab.is_visible("It was the Professor!")
  tab.click("Play again")
  expect drawn_seating(tab) == [1, 8, 7, 3, 2, 5]
  expect prompt(tab) == "Started over. Undo brings back 2 blackouts."
  expect tab.is_disabled("Replay") and tab.is_disabled("Start over")
  tab.reload()
  tab.click("Undo")
  expect notebook(tab) == ["1. Take chair 1", "2. Move the cat to chair 3"]
  expect tab.is_visible("It was the Professor!") and tab.count(css(".score .earned")) == 3
  tab.press("u")
  expect notebook(tab) == ["1. Take chair 1"] and drawn_seating(tab) == [8, 5, 2, 3, 4, 6]
}

test "the next blackout ends the offer, even if it's then undone" {
  tab = open_game("/?case=9")
  for chair in [2, 3, 4] { take_chair(tab, chair) }
  tab.click("Start over")
  expect prompt(tab) == "Started over. Undo brings back 3 blackouts."
  take_chair(tab, 2)
  tab.click("Undo")
  expect notebook(tab) == [] and drawn_seating(tab) == [4, 3, 8, 2, 5, 7]
  expect tab.is_disabled("Undo")
  expect prompt(tab) == "Take any chair, or move one object on the table."
}

// It tries whichever buttons are there, so it covers any that's added later.
test "no button but Undo takes blackouts away, unless Undo brings back the very same game" {
  set_time_limit(120s)
  tab = open_game("/")
  for _ in 0..each(0..=3) { lights_out(tab) }

  // Chair 1 solves the case, and chair 4 doesn't.
  take_chair(tab, each(1, 4))
  (played, screen) = (notebook(tab).size, tab.screen())
  for button in tab.texts(css(".moves button:enabled")) {
    if button == "Undo" { continue }
    tab.click(button)
    if tab.address() == "/?case=1" and notebook(tab).size < played {
      tab.press("u")
      expect tab.screen() == screen
    }

    // Whatever the button began is put back as it was, for the next one.
    wait(4s)
    tab.visit("/?case=1")
    if notebook(tab).size > played { tab.press("u") }
  }
}

test "starting over can be undone even if nothing can be saved" {
  tab = open_game("/")
  take_chair(tab, 4)
  tab.set_storage_full(true)
  take_chair(tab, 5)
  for button in ["Start over", "Undo"] { tab.click(button) }
  expect notebook(tab) == ["1. Take chair 4", "2. Take chair 5"]
}
