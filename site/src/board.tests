import test_tabs { BrowserTab, css, open_blank_tab, open_tab }
import ./helpers/reading { drawn_place, prompt }

with test_tabs

// The pixel of the board that shows a point of the picture.
fn pixel(tab: BrowserTab, chair: Chair, radius: Int) -> (F64, F64) {
  size = tab.bounding_box(css(".board")).width
  at = layout.point(chair, radius)
  (size * (at.x + 400.0) / 800.0, size * (at.y + 400.0) / 800.0)
}

fn point_at(tab: BrowserTab, chair: Int, radius: Int = layout.prop_radius) {
  (x, y) = pixel(tab, chair - 1, radius)
  tab.point_at(css(".board"), x, y)
}

fn click_at(tab: BrowserTab, chair: Int, radius: Int) {
  point_at(tab, chair, radius: radius)
  tab.pointer_down()
  tab.pointer_up()
}

test "the buttons lie over the chairs, plates and places that they stand for" {
  tab = open_tab("/")
  for chair in [1, 3, 4, 5, 6, 7, 8] {
    click_at(tab, chair, if chair % 2 == 0 { layout.chair_radius } else { layout.plate_radius })
    expect prompt(tab) == "Your plan: Take chair {chair}."
  }

  click_at(tab, 8, layout.prop_radius)
  click_at(tab, 4, layout.prop_radius)
  expect prompt(tab) == "Your plan: Move the cat to chair 4."
}

test "an object can be dragged, and stops short of a place that's taken" {
  tab = open_tab("/")
  point_at(tab, 8)
  tab.pointer_down()
  point_at(tab, 2)
  point_at(tab, 3)
  tab.pointer_up()
  expect prompt(tab) == "Your plan: Move the cat to chair 2." and tab.is_enabled("Lights out")

  // The next click and the next key press both count.
  tab.press_in("The cat, at chair 2", "enter")
  expect prompt(tab) == "Choose an empty place for the cat."
  tab.click("The cat, at chair 2")
  expect prompt(tab) == "Your plan: Move the cat to chair 2."
}

test "a touch that's interrupted leaves nothing in the hand" {
  tab = open_blank_tab()
  tab.add_touch_screen()
  tab.resize(390, 800)
  tab.visit("/")
  (from, to) = (pixel(tab, 7, layout.prop_radius), pixel(tab, 0, layout.plate_radius))
  tab.finger_down(css(".board"), from.0, from.1)
  tab.finger_move(css(".board"), to.0, to.1)
  tab.cancel_touch()
  expect drawn_place(tab, "cat") == 1 and tab.is_enabled("Lights out")
  tab.tap("The sherry, at chair 7")
  expect prompt(tab) == "Choose an empty place for the sherry."
  expect not tab.overflows_horizontally(css("html"))
}

// The chair in whose direction an element is really drawn, counted from 1.
fn seen_at(tab: BrowserTab, selector: Str) -> Int? {
  (board, box) = (tab.bounding_box(css(".board")), tab.bounding_box(css(selector)))
  across = (box.x + box.width / 2.0 - board.x) / board.width
  down = (box.y + box.height / 2.0 - board.y) / board.height
  layout.chair_toward(layout.from_fractions(across, down)).map(chair => chair + 1)
}

test "plates, people and landmarks are drawn at the chairs that the words give them" {
  tab = open_tab("/")
  expect seen_at(tab, ".plate[data-owner=duchess]") == 5
    and seen_at(tab, ".plate[data-owner=actress]") == 2
  expect seen_at(tab, "[data-person=colonel] .name-tag") == 4
  expect seen_at(tab, "[data-landmark=fire]") == 8 and seen_at(tab, "[data-landmark=window]") == 2
}
