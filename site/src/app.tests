import test_tabs { css, open_tab }
import ./helpers { drawn_chair, drawn_place, drawn_seating, suspects }

with test_tabs

test "the picture shows where everyone is, and the plates show where they belong" {
  tab = open_tab("/")
  expect drawn_seating(tab) == [7, 8, 4, 1, 3, 6]
  expect drawn_chair(tab, "detective") == 2
  expect (drawn_place(tab, "sherry"), drawn_place(tab, "cat"), drawn_place(tab, "trifle"))
    == (7, 8, 3)
  plates = suspects.flat_map(name => tab.texts(css(".plate[data-owner={name}] .chair-number")))
  expect plates == ["5", "7", "6", "8", "2", "3"]
}
