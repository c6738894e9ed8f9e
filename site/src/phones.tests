// On a phone held either way, the table shares the screen with the desk, and nothing is cut off at
// the side or spills out of its box. It's all measured where Chromium really draws it.
import test_tabs { BrowserTab, css }
import ./helpers/case_3 { Stage, put_case_3_at }
import ./helpers/playing {
  lights_out, move_prop, open_game, open_rehearsal, open_still, take_chair,
}

with test_tabs

const phones: List<(Int, Int)> = [(844, 390), (390, 700)]

fn expect_with_table(tab: BrowserTab, screen: (Int, Int), targets: [Str]) {
  for target in [css(".board")] + targets.map(target => Text(target)) {
    box = tab.bounding_box(target)
    expect box.x >= 0.0 and box.x + box.width <= F64(screen.0)
    expect box.y >= 0.0 and box.y + box.height <= F64(screen.1)
    expect target == css(".board") or not box.overlaps(tab.bounding_box(css(".board")))
  }

  expect tab.bounding_box(css(".board")).width >= 350.0
  expect not tab.overflows_horizontally(css("html"))
}

test "on a phone, every case opens with the whole table beside Lights out, and then Try it" {
  set_time_limit(120s)
  screen = phones[each(0, 1)]
  tab = open_game("/")
  tab.resize(screen.0, screen.1)
  for number in List.filled_by(14, index => index + 1) + [9999] {
    tab.visit("/?case={number}")
    expect_with_table(tab, screen, ["Lights out"])
    tab.press("e")
    expect_with_table(tab, screen, ["Try it"])
  }
}

test "on a phone, a step's replay shows the table, the words and Next, and covers no name" {
  screen = phones[each(0, 1)]
  tab = open_rehearsal(3, ["1"])
  tab.set_reduced_motion(true)
  tab.resize(screen.0, screen.1)
  for button in ["Replay step 1", "Next", "Next"] { tab.click(button) }
  expect tab.is_visible("The Bishop takes chair 5")
  expect_with_table(tab, screen, [css(".account h3"), css(".account p"), "Next"])
  distance = tab.bounding_box(css(".gap.chosen", text: "4 away"))
  expect not distance.overlaps(tab.bounding_box(css("[data-person=bishop] .name-tag")))
  tab.click("Close")
  expect_with_table(tab, screen, ["Try it"])
}

test "on a phone, the table comes back for a change or a replay, and the longest reasons fit" {
  set_time_limit(120s)
  screen = phones[each(0, 1)]
  tab = open_rehearsal(10, ["", "", "", "", "", "", "", ""])
  tab.resize(screen.0, screen.1)
  tab.click("Change step 8")
  expect_with_table(tab, screen, ["Try it"])
  for step in [8, 1] {
    tab.click("Replay step {step}")
    for _ in 0..6 {
      expect_with_table(tab, screen, [css(".account"), "Next"])
      tab.press("right")
    }

    expect_with_table(tab, screen, [css(".account"), "Finish"])
  }
}

fn expect_last_reason_fits(tab: BrowserTab, screen: (Int, Int), ending: Str) {
  tab.click("Replay")
  for _ in 0..6 {
    expect_with_table(tab, screen, [css(".account p"), "Next"])
    tab.click("Next")
  }

  expect tab.texts(css(".account p"))[0].ends_with(ending)
  expect_with_table(tab, screen, [css(".account h3"), css(".account p"), "Back", "Finish", "Close"])
  expect not tab.bounding_box(css(".account p")).overlaps(tab.bounding_box("Finish"))
}

test "on a phone, the sentence about the old chair shares the screen with the table" {
  set_time_limit(120s)
  screen = phones[each(0, 1)]
  tab = open_still(6)
  tab.resize(screen.0, screen.1)
  move_prop(tab, "trifle", 7)
  lights_out(tab)
  expect_last_reason_fits(
    tab,
    screen,
    "He would have taken his old chair, 6, but the Colonel has it.",
  )
}

// No written case has a longer one in its second blackout.
test "on a phone, so does a reason that has every kind of sentence" {
  set_time_limit(120s)
  screen = phones[each(0, 1)]
  tab = open_rehearsal(5, ["2", "s 3"])
  tab.resize(screen.0, screen.1)
  expect_last_reason_fits(
    tab,
    screen,
    "suits his habit less well, and besides, the Duchess has it.",
  )
}

const small_phones: List<(Int, Int)> = [(568, 320), (640, 360), (667, 375), (720, 360), (320, 568)]

// The picture's own buttons have no words, and are turned about the table.
const boxes =
  "html, dialog, header, main, main div:not(.board), section, h1, h2, h3, p:not(.sr-only),"
    + " blockquote, ol, ul, li, dl, a, button:not(.board *)"

fn expect_whole(tab: BrowserTab, width: Int) {
  expect not tab.overflows_horizontally(css(boxes))
  for box in tab.bounding_boxes(css("{boxes}, .board, .name-tag, .gap")) {
    expect box.x >= 0.0 and box.x + box.width <= F64(width)
  }
}

test "on a small phone, every word and button stays whole from the first move to the verdict" {
  set_time_limit(120s)
  (width, height) = each(small_phones)
  tab = open_still(3)
  tab.resize(width, height)
  expect_whole(tab, width)
  take_chair(tab, 1)
  for button in [
    "Hint", "Rehearse", "Take chair 2", "Try it", "Take chair 3", "Try it", "Leave", "Replay",
    "Next", "Close",
  ] {
    expect_whole(tab, width)
    tab.click(button)
  }

  move_prop(tab, "cat", 3)
  expect_whole(tab, width)
  lights_out(tab)
  expect tab.is_visible("It was the Professor!")
  expect_whole(tab, width)
}

// The taller a sideways phone is, the more of its width the picture takes.
fn expect_whole_on_every_phone(tab: BrowserTab) {
  sideways = List.filled_by(17, i => (568 + 24 * i, 320 + 12 * i))
  upright = List.filled_by(9, i => (320 + 20 * i, 568 + 48 * i))
  for (width, height) in sideways + upright + [(568, 430), (740, 320), (932, 430)] {
    tab.resize(width, height)
    expect_whole(tab, width)
  }
}

test "at every stage, nothing is cut off on a phone of any size, held either way" {
  set_time_limit(120s)
  tab = open_still(3)
  put_case_3_at(tab, each(Stage.all))
  expect_whole_on_every_phone(tab)
}

test "nor is the help or the casebook, with a long title and the highest number" {
  set_time_limit(120s)
  tab = open_still(9999)
  lights_out(tab)
  tab.click(each("How to play", "Casebook"))
  expect_whole_on_every_phone(tab)
}

const style_css: [u8] = embed "../style.css"
const app_css: [u8] = embed "app.css"
const dossier_css: [u8] = embed "dossier.css"
const replay_css: [u8] = embed "replay.css"

fn phone_queries(sheet: [u8]) -> List<Text> {
  text = sheet.utf8_lossy()
  queries = text.lines().filter(line => line.starts_with("@media") and line.contains("landscape"))
  queries.map(line => Text(line))
}

test "the style sheets agree on what a phone is" {
  sideways = "(orientation: landscape) and (max-height: 520px)"
  phone = "@media (max-width: 480px), {sideways} \{"
  for sheet in [style_css, dossier_css, replay_css] { expect phone_queries(sheet) == [phone] }
  expect phone_queries(app_css) == [phone, "@media {sideways} \{"]
}
