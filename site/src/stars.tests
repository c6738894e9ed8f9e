// A score can be read in black and white. The shapes are text, so no mode of a browser changes
// them.
import test_tabs { css }
import ./helpers { open_game, take_chair }

with test_tabs

test "unplayed cases show three hollow stars, and a one-star verdict has one filled" {
  tab = open_game("/?case=1")
  tab.set_dark_mode(each(true, false))
  tab.click("Casebook")
  expect tab.texts(css("dialog .stars")) == List.filled(10, Text("☆☆☆"))
  tab.click("Close")
  for chair in [3, 4, 3, 1] { take_chair(tab, chair) }
  expect tab.texts(css(".score .stars")) == ["★☆☆"]
  tab.click("Casebook")
  expect tab.texts(css("dialog .stars")) == [Text("★☆☆")] + List.filled(9, Text("☆☆☆"))
}
