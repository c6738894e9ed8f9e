import test_tabs { css }
import ../helpers/playing { move_prop, open_game }
import ../helpers/reading { drawn_chair, drawn_place, prompt }

with test_tabs

test "taking a suspect's chair makes them stand, and going back seats them again" {
  tab = open_game("/")
  tab.click("Take chair 4")
  expect prompt(tab) == "Your plan: Take chair 4."
  expect drawn_chair(tab, "detective") == 4
  expect tab.texts(css("[data-person].standing")) == ["Colonel"]
  tab.click("Take chair 2")
  expect tab.count(css("[data-person].standing")) == 0
  expect prompt(tab).starts_with("Take any chair")
}

test "only the latest move is planned, whether it's a chair or an object" {
  tab = open_game("/")
  tab.click("Take chair 5")
  move_prop(tab, "cat", 4)
  expect drawn_chair(tab, "detective") == 2 and drawn_place(tab, "cat") == 4
  move_prop(tab, "sherry", 4)
  expect drawn_place(tab, "cat") == 8 and drawn_place(tab, "sherry") == 4
  expect prompt(tab) == "Your plan: Move the sherry to chair 4."
  tab.click("Take chair 5")
  expect drawn_chair(tab, "detective") == 5 and drawn_place(tab, "sherry") == 7
}

test "an object can't be put on another, and the lights stay on until it's put down" {
  tab = open_game("/")
  tab.click("The cat, at chair 8")
  expect tab.is_disabled("Put the cat at chair 7") and tab.is_disabled("Lights out")
  tab.click("The cat, at chair 8")
  expect tab.is_enabled("Take chair 7") and tab.is_enabled("Lights out")
}

test "putting an object back where it was is no move at all" {
  tab = open_game("/")
  move_prop(tab, "cat", 4)
  move_prop(tab, "cat", 8)
  expect drawn_place(tab, "cat") == 8 and prompt(tab).starts_with("Take any chair")
}
