// Nothing in the picture covers a name or a number. That's measured where Chromium really draws it.
import test_tabs { css, wait }
import ./helpers/playing { lights_out, open_still, press_keys }
import ./stories { stories }

with test_tabs

test "in a replay, no distance covers a name or a chair's number" {
  set_time_limit(120s)
  var chosen = Set<Text>()
  for number in [1, 3, 5, 9] {
    tab = open_still(number)
    lights_out(tab)
    tab.press("r")
    for _ in 0..6 {
      tab.press("right")
      chosen.add(tab.attribute(css(".gap.chosen"), "data-chair") else panic("none is chosen"))
      covered = tab.bounding_boxes(css(".name-tag, .chair-number"))
      for label in tab.bounding_boxes(css(".gap")) {
        expect not covered.any(box => box.overlaps(label))
      }
    }

    tab.close()
  }

  expect chosen.size == 8
}

test "at the verdict, the jewel case leaves every chair's number in view" {
  set_time_limit(120s)
  number = each(1..=stories.size)
  tab = open_still(number)
  tab.click("Rehearse")
  for _ in 0..stories[number - 1].par { press_keys(tab, "h h l") }

  tab.click("Play it")
  wait(6s)
  jewels = tab.bounding_box(css(".jewel-case"))
  numbers = tab.bounding_boxes(css(".chair-number"))
  expect numbers.size == 8 and not numbers.any(box => box.overlaps(jewels))
}
