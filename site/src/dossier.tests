import test_tabs { css, wait }
import ./helpers/playing { lights_out, open_game }

with test_tabs

test "the suspects are listed by rank, with their habits and their chairs" {
  tab = open_game("/")
  expect tab.texts(css(".habit")) == [
    "The Duchess avoids you",
    "The Bishop edges toward the sherry",
    "The Colonel avoids the window",
    "The Professor edges toward the cat",
    "The Actress edges toward the fire",
    "The Nephew edges toward the trifle",
  ]
  expect tab.texts(css(".chairs")) == ["7 → 5", "8 → 7", "4 → 6", "1 → 8", "3 → 2", "6 → 3"]
  expect tab.count(css(".suspect .ban")) == 2
  expect tab.texts(css(".tally")) == ["0 blackouts · par 1"]
}

test "ticks appear when the lights come back, in the list and on the plates" {
  tab = open_game("/")
  tab.click("Take chair 4")
  tab.click("Lights out")
  wait(2s)
  expect tab.count(css(".chairs.right")) == 0
  wait(2s)
  expect tab.texts(css(".chairs")) == ["8 → 5", "7", "6", "1 → 8", "2", "3"]
  expect tab.texts(css(".plate:has(.tick) .chair-number")) == ["2", "3", "6", "7"]
  lights_out(tab)
  expect tab.texts(css(".tally")) == ["2 blackouts · par 1"]
}

test "each row's badge shows what that habit is about" {
  tab = open_game("/")
  badges = [1, 2, 3, 4, 5, 6].filter_map(
    row => tab.attribute(css(".suspect:nth-child({row}) [data-about]"), "data-about")
  )
  expect badges == ["you", "sherry", "window", "cat", "fire", "trifle"]
}

test "a case opens with its brief, which doesn't give the thief away" {
  tab = open_game("/")
  expect tab.texts(css("section.brief > p")) == [
    "The Duchess can’t abide detectives, and belongs in chair 5."
      + " Where would you have to sit to drive her there?",
  ]
  expect not tab.screen().contains("pawn") and tab.count(css(".jewel-case")) == 0
}
