import test_tabs { css, wait }
import ./helpers { lights_out, open_game }

with test_tabs

test "the suspects are listed by rank, with their habits and their chairs" {
  tab = open_game("/")
  expect tab.texts(css(".habit")) == [
    "The Duchess avoids you",
    "The Bishop edges toward the sherry",
    "The Colonel avoids the window",
    "The Professor edges toward the cat",
    "The Actress edges toward the fire",
    "The Nephew edges toward the trifle",
  ]
  expect tab.texts(css(".chairs")) == ["7 → 5", "8 → 7", "4 → 6", "1 → 8", "3 → 2", "6 → 3"]
  expect tab.count(css(".suspect .ban")) == 2
  expect tab.texts(css(".tally")) == ["0 blackouts · par 1"]
}

test "ticks appear when the lights come back, in the list and on the plates" {
  tab = open_game("/")
  tab.click("Take chair 4")
  tab.click("Lights out")
  wait(2s)
  expect tab.count(css(".chairs.right")) == 0
  wait(2s)
  expect tab.texts(css(".chairs")) == ["8 → 5", "7", "6", "1 → 8", "2", "3"]
  expect tab.texts(css(".plate:has(.tick) .chair-number")) == ["2", "3", "6", "7"]
  lights_out(tab)
  expect tab.texts(css(".tally")) == ["2 blackouts · par 1"]
}
