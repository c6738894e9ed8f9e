// What has to be readable is measured where Chromium really draws it.
import test_tabs { BrowserTab, css, wait }
import ./helpers/playing { lights_out, move_prop, open_game, open_rehearsal, press_keys }
import ./stories { stories }

with test_tabs

fn open_still(number: Int) -> BrowserTab {
  tab = open_game("/?case={number}")
  tab.set_reduced_motion(true)
  tab
}

test "in a replay, no distance covers a name or a chair's number" {
  set_time_limit(120s)
  var chosen = Set<Text>()
  for number in [1, 3, 5, 9] {
    tab = open_still(number)
    lights_out(tab)
    tab.press("r")
    for _ in 0..6 {
      tab.press("right")
      chosen.add(tab.attribute(css(".gap.chosen"), "data-chair") else panic("none is chosen"))
      covered = tab.bounding_boxes(css(".name-tag, .chair-number"))
      for label in tab.bounding_boxes(css(".gap")) {
        expect not covered.any(box => box.overlaps(label))
      }
    }

    tab.close()
  }

  expect chosen.size == 8
}

test "at the verdict, the jewel case leaves every chair's number in view" {
  set_time_limit(120s)
  number = each(1..=stories.size)
  tab = open_still(number)
  tab.click("Rehearse")
  for _ in 0..stories[number - 1].par { press_keys(tab, "h h l") }

  tab.click("Play it")
  wait(6s)
  jewels = tab.bounding_box(css(".jewel-case"))
  numbers = tab.bounding_boxes(css(".chair-number"))
  expect numbers.size == 8 and not numbers.any(box => box.overlaps(jewels))
}

const phones: List<(Int, Int)> = [(844, 390), (390, 700)]

fn expect_with_table(tab: BrowserTab, screen: (Int, Int), targets: [Str]) {
  for target in [css(".board")] + targets.map(target => Text(target)) {
    box = tab.bounding_box(target)
    expect box.x >= 0.0 and box.x + box.width <= F64(screen.0)
    expect box.y >= 0.0 and box.y + box.height <= F64(screen.1)
    expect target == css(".board") or not box.overlaps(tab.bounding_box(css(".board")))
  }

  expect tab.bounding_box(css(".board")).width >= 350.0
  expect not tab.overflows_horizontally(css("html"))
}

test "on a phone, every case opens with the whole table beside Lights out, and then Try it" {
  set_time_limit(120s)
  screen = phones[each(0, 1)]
  tab = open_game("/")
  tab.resize(screen.0, screen.1)
  for number in List.filled_by(14, index => index + 1) + [9999] {
    tab.visit("/?case={number}")
    expect_with_table(tab, screen, ["Lights out"])
    tab.press("e")
    expect_with_table(tab, screen, ["Try it"])
  }
}

test "on a phone, a step's replay shows the table, the words and Next, and covers no name" {
  screen = phones[each(0, 1)]
  tab = open_rehearsal(3, ["1"])
  tab.set_reduced_motion(true)
  tab.resize(screen.0, screen.1)
  for button in ["Replay step 1", "Next", "Next"] { tab.click(button) }
  expect tab.is_visible("The Bishop takes chair 5")
  expect_with_table(tab, screen, [css(".account h3"), css(".account p"), "Next"])
  distance = tab.bounding_box(css(".gap.chosen", text: "4 away"))
  expect not distance.overlaps(tab.bounding_box(css("[data-person=bishop] .name-tag")))
  tab.click("Close")
  expect_with_table(tab, screen, ["Try it"])
}

test "on a phone, the table comes back for a change or a replay, and the longest reasons fit" {
  set_time_limit(120s)
  screen = phones[each(0, 1)]
  tab = open_rehearsal(10, ["", "", "", "", "", "", "", ""])
  tab.resize(screen.0, screen.1)
  tab.click("Change step 8")
  expect_with_table(tab, screen, ["Try it"])
  for step in [8, 1] {
    tab.click("Replay step {step}")
    for _ in 0..6 {
      expect_with_table(tab, screen, [css(".account"), "Next"])
      tab.press("right")
    }

    expect_with_table(tab, screen, [css(".account"), "Finish"])
  }
}

fn expect_last_reason_fits(tab: BrowserTab, screen: (Int, Int), ending: Str) {
  tab.click("Replay")
  for _ in 0..6 {
    expect_with_table(tab, screen, [css(".account p"), "Next"])
    tab.click("Next")
  }

  expect tab.texts(css(".account p"))[0].ends_with(ending)
  expect_with_table(tab, screen, [css(".account h3"), css(".account p"), "Back", "Finish", "Close"])
  expect not tab.bounding_box(css(".account p")).overlaps(tab.bounding_box("Finish"))
}

test "on a phone, the sentence about the old chair shares the screen with the table" {
  set_time_limit(120s)
  screen = phones[each(0, 1)]
  tab = open_still(6)
  tab.resize(screen.0, screen.1)
  move_prop(tab, "trifle", 7)
  lights_out(tab)
  expect_last_reason_fits(
    tab,
    screen,
    "He would have taken his old chair, 6, but the Colonel has it.",
  )
}

// No written case has a longer one in its second blackout.
test "on a phone, so does a reason that has every kind of sentence" {
  set_time_limit(120s)
  screen = phones[each(0, 1)]
  tab = open_rehearsal(5, ["2", "s 3"])
  tab.resize(screen.0, screen.1)
  expect_last_reason_fits(
    tab,
    screen,
    "suits his habit less well, and besides, the Duchess has it.",
  )
}
