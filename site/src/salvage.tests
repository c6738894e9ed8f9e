// What the page keeps of a damaged save, and what it says.
import test_tabs { BrowserTab, css, open_blank_tab }
import ./helpers { heading, lights_out, move_prop, stars_in_casebook }

const notice = "Some saved progress couldn’t be read."

const bad_second_entry = `{"latest":3,"files":[[1,{"moves":[{"sit":0}],"stars":3}],[2,{"moves":[{"sit":99}],"stars":2}],[3,{"moves":[{"sit":0}],"stars":0}]]}`

const cut_short = `{"latest":3,"files":[[1,{"mo`

fn open_on(save: Str, address: Str = "/") -> BrowserTab {
  tab = open_blank_tab()
  tab.store(:local, "musical-chairs-sound", "false")
  tab.store(:local, "musical-chairs", save)
  tab.visit(address)
  tab
}

fn first_stars(tab: BrowserTab) -> List<Int> { [1, 2, 3].map(n => stars_in_casebook(tab, n)) }

test "one bad entry costs only its own case, and the page says so" with test_tabs {
  tab = open_on(bad_second_entry)
  expect heading(tab) == "3. The Cat Came Back" and tab.texts(css(".move")) == ["1. Take chair 1"]
  expect tab.is_visible(notice) and first_stars(tab) == [3, 0, 0]
  move_prop(tab, "cat", 3)
  lights_out(tab)
  tab.reload()
  expect first_stars(tab) == [3, 0, 3] and not tab.is_visible(notice)
}

test "text that's no save at all starts the game afresh, and the page says so" with test_tabs {
  tab = open_on(cut_short)
  expect heading(tab) == "1. The Cold Shoulder" and tab.count(css(".move")) == 0
  expect tab.is_visible(notice)
  tab.click("Casebook")
  expect tab.count(css("dialog .stars")) == 10 and tab.count(css("dialog .earned")) == 0
}
