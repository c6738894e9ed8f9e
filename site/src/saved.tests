// What's still there on the next visit. Damaged saves are in salvage.tests.
import test_tabs { css, open_blank_tab }
import ./helpers/playing { lights_out, move_prop, open_case, open_game, take_chair }
import ./helpers/reading { drawn_seating, heading, notebook, stars_in_casebook }
import ./helpers/saves { write_save }

with test_tabs

test "each case keeps its own moves, and an undo outlasts a reload" {
  tab = open_game("/?case=3")
  for chair in [2, 5, 8] { take_chair(tab, chair) }
  tab.visit("/?case=4")
  lights_out(tab)
  tab.visit("/?case=3")
  expect notebook(tab) == ["1. Take chair 2", "2. Take chair 5", "3. Take chair 8"]
  tab.click("Undo")
  tab.reload()
  expect notebook(tab) == ["1. Take chair 2", "2. Take chair 5"]
  tab.click("Start over")
  tab.reload()
  expect notebook(tab) == []
  tab.visit("/?case=4")
  expect notebook(tab) == ["1. Stay in chair 6"]
}

// Browsers already have this text, so it has to go on meaning the same.
test "moves and stars that were saved on an earlier visit are read" {
  tab = open_game("/")
  write_save(
    tab,
    `{"latest":3,"files":[[1,{"moves":[],"stars":2}],[3,{"moves":[{"sit":1},{"place":["cat",2]}],"stars":0}]]}`,
  )
  tab.visit("/")
  expect heading(tab) == "3. The Cat Came Back"
  expect notebook(tab) == ["1. Take chair 2", "2. Move the cat to chair 3"]
  expect stars_in_casebook(tab, 1) == 2 and stars_in_casebook(tab, 3) == 0
}

test "a visit opens the case that was opened last, even if it's an earlier one" {
  tab = open_game("/?case=5")
  tab.visit("/?case=2")
  tab.visit("/")
  expect heading(tab) == "2. A Small Sherry" and tab.address() == "/?case=2"
}

test "a half-played case is still there on the next visit" {
  tab = open_game("/?case=3")
  move_prop(tab, "cat", 3)
  lights_out(tab)
  seating = drawn_seating(tab)
  tab.visit("/")
  expect heading(tab) == "3. The Cat Came Back" and drawn_seating(tab) == seating
  expect notebook(tab) == ["1. Move the cat to chair 3"]
}

test "a worse score doesn't replace a better one, even from another tab" {
  (tab, other) = (open_game("/"), open_game("/"))
  lights_out(other)
  expect stars_in_casebook(tab, 1) == 0
  tab.click("Start over")
  take_chair(tab, 1)
  other.click("Play again")
  lights_out(other)
  take_chair(other, 1)
  expect other.count(css(".score .earned")) == 2
  other.click("Play again")
  expect stars_in_casebook(tab, 1) == 3 and stars_in_casebook(other, 2) == 0
}

test "the game goes on if what's saved is damaged, or nothing can be saved" {
  tab = open_blank_tab()
  write_save(tab, `{"latest":2,"files":[[2,{"moves":[{"sit":99}]}]]}`)
  tab.set_storage_full(true)
  tab.visit("/")
  expect heading(tab) == "2. A Small Sherry"
  open_case(tab, 1)
  take_chair(tab, 1)
  expect tab.is_visible("It was the Nephew!")
}
