import test_tabs { BrowserTab, css, open_blank_tab, wait }
import ./helpers { drawn_seating, lights_out, move_prop, open_game }

with test_tabs

fn heading(tab: BrowserTab) -> Text { tab.texts(css(".brief h2")).join("") }

fn stars_in_casebook(tab: BrowserTab, number: Int) -> Int {
  tab.click("Casebook")
  stars = tab.count(css("dialog li a[href$='case={number}'] .earned"))
  tab.click("Close")
  stars
}

test "a solved case leads to the next, and Back returns to its verdict" {
  tab = open_game("/")
  tab.click("Take chair 1")
  lights_out(tab)
  tab.click("Next case")
  expect heading(tab) == "2. A Small Sherry" and tab.address() == "/?case=2"
  expect drawn_seating(tab) == [3, 5, 1, 8, 6, 2]
  tab.back()
  expect tab.is_visible("It was the Nephew!")
}

test "a half-played case is still there on the next visit" {
  tab = open_game("/?case=3")
  move_prop(tab, "cat", 3)
  lights_out(tab)
  seating = drawn_seating(tab)
  tab.visit("/")
  expect heading(tab) == "3. The Cat Came Back" and drawn_seating(tab) == seating
  expect tab.texts(css(".move")) == ["1. Move the cat to chair 3"]
}

test "a worse score doesn't replace a better one, even from another tab" {
  (tab, other) = (open_game("/"), open_game("/"))
  lights_out(other)
  expect stars_in_casebook(tab, 1) == 0
  for each_tab in [tab, other] {
    each_tab.click("Take chair 1")
    lights_out(each_tab)
  }

  expect other.count(css(".score .earned")) == 2
  other.click("Play again")
  expect stars_in_casebook(tab, 1) == 3 and stars_in_casebook(other, 2) == 0
}

test "leaving in the middle of a blackout changes neither case" {
  tab = open_game("/")
  tab.click("Take chair 1")
  tab.click("Lights out")
  tab.click("Casebook")
  tab.click(css("dialog .name", text: "2. A Small Sherry"))
  wait(5s)
  expect heading(tab) == "2. A Small Sherry" and tab.texts(css(".tally")) == ["0 blackouts · par 1"]
  expect tab.is_enabled("Lights out")
  tab.back()
  expect tab.texts(css(".tally")) == ["0 blackouts · par 1"]
}

test "a cold case joins the casebook once it's started" {
  tab = open_game("/")
  tab.click("Casebook")
  expect tab.count(css("dialog li")) == 10
  tab.click("Open a new cold case")
  expect heading(tab) == "11. The Incident at Crumpet Hall"
  lights_out(tab)
  tab.click("Casebook")
  expect tab.texts(css("dialog .name"))[10..] == ["11. The Incident at Crumpet Hall"]
  tab.click("Open a new cold case")
  expect heading(tab) == "12. The Outrage at Nether Wallow"
}

test "an address that names no case opens the first" {
  tab = open_game("/?case={each("0", "10000", "-3", "soup", "")}")
  expect heading(tab) == "1. The Cold Shoulder" and tab.address() == "/?case=1"
}

test "the game goes on if what's saved is damaged, or nothing can be saved" {
  tab = open_blank_tab()
  tab.store(:local, "musical-chairs", `{"latest":2,"files":[[2,{"moves":[{"sit":99}]}]]}`)
  tab.set_storage_full(true)
  tab.visit("/")
  tab.click("Take chair 1")
  lights_out(tab)
  expect tab.is_visible("It was the Nephew!")
}
