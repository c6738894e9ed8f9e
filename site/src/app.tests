import test_tabs { css }
import ./helpers { drawn_chair, drawn_place, drawn_seating, suspects, open_game }

with test_tabs

test "the picture shows where everyone is, and the plates show where they belong" {
  tab = open_game("/")
  expect drawn_seating(tab) == [7, 8, 4, 1, 3, 6]
  expect drawn_chair(tab, "detective") == 2
  expect (drawn_place(tab, "sherry"), drawn_place(tab, "cat"), drawn_place(tab, "trifle"))
    == (7, 8, 3)
  plates = suspects.flat_map(name => tab.texts(css(".plate[data-owner={name}] .chair-number")))
  expect plates == ["5", "7", "6", "8", "2", "3"]
}

test "each suspect is thinking of what their habit is about, struck through if they avoid it" {
  tab = open_game("/?case=5")
  thoughts = suspects.map(name => {
    about = tab.attribute(css("[data-person={name}] [data-about]"), "data-about") else "nothing"
    if tab.count(css("[data-person={name}] .ban")) == 1 { "no {about}" } else { about }
  })

  expect thoughts == ["no colonel", "trifle", "sherry", "cat", "you", "actress"]
}
