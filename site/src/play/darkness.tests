// What shows in the dark, and that a blackout counts from the moment that the lights go out.
import test_tabs { BrowserTab, css, wait }
import ../helpers/playing { open_case, open_game, open_rehearsal, press_keys, take_chair }
import ../helpers/reading { drawn_seating, heading, notebook, prompt, stars_in_casebook }

with test_tabs

fn spend_a_second_in_the_dark(tab: BrowserTab, chair: Int) {
  tab.click("Take chair {chair}")
  tab.click("Lights out")
  wait(1s)
}

test "in the dark, the suspects sit down one at a time in order of rank" {
  tab = open_game("/")
  tab.click("Take chair 4")
  tab.click("Lights out")
  wait(100ms)
  expect tab.count(css(".darkness.fallen")) == 1
  expect tab.count(css("[data-person].standing")) == 6
  wait(1s)
  expect drawn_seating(tab) == [8, 7, 4, 1, 3, 6]
  expect tab.texts(css("[data-person].standing")) == ["Colonel", "Professor", "Actress", "Nephew"]
  wait(3s)
  expect drawn_seating(tab) == [8, 7, 6, 1, 2, 3]
  expect tab.count(css(".darkness.fallen")) == 0 and tab.count(css("[data-person].standing")) == 0
}

test "a winning move counts, once, after a reload in the dark" {
  tab = open_game("/")
  spend_a_second_in_the_dark(tab, 1)
  expect notebook(tab) == [] and not tab.is_visible("It was the Nephew!")
  tab.reload()
  expect tab.is_visible("It was the Nephew!") and tab.count(css(".score .earned")) == 3
  wait(4s)
  expect tab.texts(css(".tally")) == ["1 blackout · par 1"]
}

test "a winning move earns its stars if another case is opened in the dark" {
  tab = open_game("/")
  spend_a_second_in_the_dark(tab, 1)
  open_case(tab, 2)
  expect heading(tab) == "2. A Small Sherry" and notebook(tab) == []
  expect stars_in_casebook(tab, 1) == 3
}

test "a blackout in a second tab follows the one that the first is still in" {
  (first, second) = (open_game("/?case=9"), open_game("/?case=9"))
  spend_a_second_in_the_dark(first, 2)
  spend_a_second_in_the_dark(second, 3)
  wait(3s)
  for tab in [first, second] {
    expect notebook(tab) == ["1. Take chair 2", "2. Take chair 3"]
    expect drawn_seating(tab) == [8, 2, 1, 7, 6, 5]
  }
}

test "for a player who stays, nothing gives the result away until the lights come back" {
  tab = open_game("/")
  spend_a_second_in_the_dark(tab, 1)
  wait(2s)
  expect prompt(tab) == "Chairs scrape in the dark…" and notebook(tab) == []
  expect tab.texts(css(".tally")) == ["0 blackouts · par 1"] and stars_in_casebook(tab, 1) == 0
  wait(1s)
  expect tab.is_visible("It was the Nephew!") and stars_in_casebook(tab, 1) == 3
}

test "a blackout counts if the page is closed at any moment of it" {
  tab = open_game("/?case=9")
  press_keys(tab, "2 l")
  wait(each(0ms, 700ms, 3190ms, 3210ms))
  tab.close()
  expect notebook(open_game("/")) == ["1. Take chair 2"]
}

fn ticks(tab: BrowserTab) -> List<Text> { tab.texts(css(".plate:has(.tick) .chair-number")) }

test "the plates keep the ticks that they had until the lights come back" {
  tab = open_game("/")
  take_chair(tab, 4)
  spend_a_second_in_the_dark(tab, 1)
  for _ in 0..7 {
    wait(300ms)
    expect ticks(tab) == ["2", "3", "6", "7"]
  }

  wait(1s)
  expect ticks(tab) == ["2", "3", "5", "6", "7", "8"]
}

test "the ticks of a rehearsal that's played wait for the lights too" {
  tab = open_rehearsal(3, ["1", "c 3"])
  expect ticks(tab).size == 6
  tab.click("Play it")
  wait(3s)
  expect ticks(tab) == []
  wait(1s)
  expect ticks(tab).size == 6
}

test "the casebook keeps a case's earlier stars through the darkness of Play it" {
  tab = open_game("/?case=1")
  for chair in [3, 4, 3, 1] { take_chair(tab, chair) }
  for button in ["Play again", "Rehearse", "Take chair 1", "Try it", "Play it"] {
    tab.click(button)
  }

  wait(1s)
  expect prompt(tab) == "Chairs scrape in the dark…" and stars_in_casebook(tab, 1) == 1
  wait(3s)
  expect stars_in_casebook(tab, 1) == 3
}

test "leaving in the middle of a blackout plays it in its own case, and not in the next" {
  tab = open_game("/")
  tab.click("Take chair 1")
  tab.click("Lights out")
  tab.click("Casebook")
  tab.click(css("dialog .name", text: "2. A Small Sherry"))
  wait(5s)
  expect heading(tab) == "2. A Small Sherry" and tab.texts(css(".tally")) == ["0 blackouts · par 1"]
  expect tab.is_enabled("Lights out")
  tab.back()
  expect tab.texts(css(".tally")) == ["1 blackout · par 1"]
}
