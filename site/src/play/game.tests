// Going from one case to another, by Next case, Back or the address.
import test_tabs
import ../helpers/playing { lights_out, open_game, take_chair }
import ../helpers/reading { drawn_seating, heading }

with test_tabs

test "a solved case leads to the next, and Back returns to its verdict" {
  tab = open_game("/")
  take_chair(tab, 1)
  tab.click("Next case")
  expect heading(tab) == "2. A Small Sherry" and tab.address() == "/?case=2"
  expect drawn_seating(tab) == [3, 5, 1, 8, 6, 2]
  tab.back()
  expect tab.is_visible("It was the Nephew!")
}

test "the last case leads back to the first" {
  set_time_limit(120s)
  tab = open_game("/?case=9999")
  for _ in 0..4 {
    for button in ["Hint", "Show me"] { tab.click(button) }
    lights_out(tab)
  }

  expect tab.is_visible("It was the Colonel!")
  tab.click("Next case")
  expect heading(tab) == "1. The Cold Shoulder" and tab.address() == "/?case=1"
}

test "an address that names no case opens the first" {
  tab = open_game("/?case={each("0", "10000", "-3", "soup", "")}")
  expect heading(tab) == "1. The Cold Shoulder" and tab.address() == "/?case=1"
}
