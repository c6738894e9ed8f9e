import test_tabs { css }
import ./helpers/playing { lights_out, open_game, take_chair }
import ./helpers/reading { drawn_chair, drawn_seating }
import ./helpers/saves { write_save }

with test_tabs

test "the thief is revealed beside the jewel case, and only at the end" {
  tab = open_game("/")
  tab.click("Take chair 1")
  expect tab.count(css(".necklace")) == 0 and not tab.is_visible("It was the Nephew!")
  lights_out(tab)
  expect drawn_seating(tab) == [5, 7, 6, 8, 2, 3]
  expect tab.is_visible("It was the Nephew!") and tab.count(css(".necklace")) == 1
  expect tab.is_visible("Now the butler remembers: the jewel case stood at chair 3.")

  // Chair 3 is straight to the right of the table's center.
  expect drawn_chair(tab, "nephew") == 3
  expect (tab.attribute(css(".jewel-case"), "style") else "").contains("translate(170px, 0px)")
  expect tab.attribute(css("#spotlight"), "cx") == "246"
  expect tab.attribute(css("#spotlight"), "cy") == "0"
  expect tab.texts(css(".verdict blockquote"))
    == ["“I only meant to pawn it until Thursday. The horse was a certainty.”"]
  expect tab.is_disabled("Take chair 4")
}

test "each extra blackout is counted, and costs stars" {
  (wasted, stars, ending) = each(
    (0, 3, "1 blackout. Nobody could do it in fewer."),
    (1, 2, "2 blackouts. It can be done in 1."),
    (2, 2, "3 blackouts. It can be done in 1."),
    (3, 1, "4 blackouts. It can be done in 1."),
  )
  tab = open_game("/")
  for _ in 0..wasted { lights_out(tab) }
  take_chair(tab, 1)
  expect tab.has_text(css(".score"), "Solved in {ending}")
  expect tab.count(css(".score .earned")) == stars
  expect tab.attribute(css(".score .stars"), "aria-label") == "{stars} of 3 stars"
  tab.click("Play again")
  expect tab.texts(css(".tally")) == ["0 blackouts · par 1"]
}

// A score can be read in black and white. The shapes are text, so no browser's mode changes them.
test "unplayed cases show three hollow stars, and a one-star verdict has one filled" {
  tab = open_game("/?case=1")
  tab.set_dark_mode(each(true, false))
  tab.click("Casebook")
  expect tab.texts(css("dialog .stars")) == List.filled(10, Text("☆☆☆"))
  tab.click("Close")
  for chair in [3, 4, 3, 1] { take_chair(tab, chair) }
  expect tab.texts(css(".score .stars")) == ["★☆☆"]
  tab.click("Casebook")
  expect tab.texts(css("dialog .stars")) == [Text("★☆☆")] + List.filled(9, Text("☆☆☆"))
}

test "wherever a score is shown, its shapes say what its label does" {
  set_time_limit(120s)
  (best, wasted) = (each(0..=3), each(0, 1, 3))
  tab = open_game("/?case=1")
  entries = [1, 2, 11].map(number => "[{number},\{\"stars\":{best}}]").join(",")
  write_save(tab, `{"latest":1,"files":[` + entries + "]}")
  for _ in 0..wasted { lights_out(tab) }
  take_chair(tab, 1)
  tab.click("Casebook")

  // There's the verdict, the ten written cases and a cold one.
  rows = [0, 1, 2, 3].map(stars => css("[aria-label='{stars} of 3 stars']"))
  expect rows.sum(row => tab.count(row)) == 12
  for stars, shapes in ["☆☆☆", "★☆☆", "★★☆", "★★★"] {
    expect tab.texts(rows[stars]) == List.filled(tab.count(rows[stars]), Text(shapes))
  }
}
