import test_tabs { css }
import ./helpers/playing { lights_out, open_game, open_rehearsal }
import ./helpers/reading { heading }

with test_tabs

test "the casebook lists cold cases by number, each with its own par, and marks the open one" {
  tab = open_game("/")
  for number in [14, 13] {
    tab.visit("/?case={number}")
    lights_out(tab)
  }

  tab.click("Casebook")
  expect tab.texts(css("dialog .name"))[9..]
    == ["10. The Last Course", "13. The Fuss at Gannet Lodge", "14. The Affair at Much Dithering"]
  expect tab.texts(css("dialog .par"))
    == [1, 1, 2, 2, 2, 3, 3, 3, 4, 4, 2, 3].map(par => "par {par}")
  expect tab.texts(css("[aria-current=page] .name")) == ["13. The Fuss at Gannet Lodge"]
}

test "a cold case joins the casebook once it's started" {
  tab = open_game("/")
  tab.click("Casebook")
  expect tab.count(css("dialog li")) == 10
  tab.click("Open a new cold case")
  expect heading(tab) == "11. The Incident at Crumpet Hall"
  lights_out(tab)
  tab.click("Casebook")
  expect tab.texts(css("dialog .name"))[10..] == ["11. The Incident at Crumpet Hall"]
  tab.click("Open a new cold case")
  expect heading(tab) == "12. The Outrage at Nether Wallow"
}

test "a cold case is started by a step, but not by opening a rehearsal" {
  tab = open_rehearsal(11, [])
  for (key, entries) in [("u", 10), ("l", 11)] {
    tab.press(key)
    tab.click("Casebook")
    expect tab.count(css("dialog li")) == entries
    tab.click("Close")
  }
}
