// A score can be read in black and white. The shapes are text, so no mode of a browser changes
// them.
import test_tabs { css }
import ./helpers/playing { lights_out, open_game, take_chair }
import ./helpers/saves { write_save }

with test_tabs

test "unplayed cases show three hollow stars, and a one-star verdict has one filled" {
  tab = open_game("/?case=1")
  tab.set_dark_mode(each(true, false))
  tab.click("Casebook")
  expect tab.texts(css("dialog .stars")) == List.filled(10, Text("☆☆☆"))
  tab.click("Close")
  for chair in [3, 4, 3, 1] { take_chair(tab, chair) }
  expect tab.texts(css(".score .stars")) == ["★☆☆"]
  tab.click("Casebook")
  expect tab.texts(css("dialog .stars")) == [Text("★☆☆")] + List.filled(9, Text("☆☆☆"))
}

test "wherever a score is shown, its shapes say what its label does" {
  set_time_limit(120s)
  (best, wasted) = (each(0..=3), each(0, 1, 3))
  tab = open_game("/?case=1")
  entries = [1, 2, 11].map(number => "[{number},\{\"stars\":{best}}]").join(",")
  write_save(tab, `{"latest":1,"files":[` + entries + "]}")
  for _ in 0..wasted { lights_out(tab) }
  take_chair(tab, 1)
  tab.click("Casebook")

  // There's the verdict, the ten written cases and a cold one.
  rows = [0, 1, 2, 3].map(stars => css("[aria-label='{stars} of 3 stars']"))
  expect rows.sum(row => tab.count(row)) == 12
  for stars, shapes in ["☆☆☆", "★☆☆", "★★☆", "★★★"] {
    expect tab.texts(rows[stars]) == List.filled(tab.count(rows[stars]), Text(shapes))
  }
}
