// On a phone held either way, nothing is cut off at the side or spills out of its box.
import test_tabs { BrowserTab, css }
import ./helpers/case_3 { Stage, put_case_3_at }
import ./helpers/playing { lights_out, move_prop, open_game, take_chair }

with test_tabs

const small_phones: List<(Int, Int)> = [(568, 320), (640, 360), (667, 375), (720, 360), (320, 568)]

// The picture's own buttons have no words, and are turned about the table.
const boxes =
  "html, dialog, header, main, main div:not(.board), section, h1, h2, h3, p:not(.sr-only),"
    + " blockquote, ol, ul, li, dl, a, button:not(.board *)"

fn expect_whole(tab: BrowserTab, width: Int) {
  expect not tab.overflows_horizontally(css(boxes))
  for box in tab.bounding_boxes(css("{boxes}, .board, .name-tag, .gap")) {
    expect box.x >= 0.0 and box.x + box.width <= F64(width)
  }
}

test "on a small phone, every word and button stays whole from the first move to the verdict" {
  set_time_limit(120s)
  (width, height) = each(small_phones)
  tab = open_game("/?case=3")
  tab.set_reduced_motion(true)
  tab.resize(width, height)
  expect_whole(tab, width)
  take_chair(tab, 1)
  for button in [
    "Hint", "Rehearse", "Take chair 2", "Try it", "Take chair 3", "Try it", "Leave", "Replay",
    "Next", "Close",
  ] {
    expect_whole(tab, width)
    tab.click(button)
  }

  move_prop(tab, "cat", 3)
  expect_whole(tab, width)
  lights_out(tab)
  expect tab.is_visible("It was the Professor!")
  expect_whole(tab, width)
}

// The taller a sideways phone is, the more of its width the picture takes.
fn expect_whole_on_every_phone(tab: BrowserTab) {
  sideways = List.filled_by(17, i => (568 + 24 * i, 320 + 12 * i))
  upright = List.filled_by(9, i => (320 + 20 * i, 568 + 48 * i))
  for (width, height) in sideways + upright + [(568, 430), (740, 320), (932, 430)] {
    tab.resize(width, height)
    expect_whole(tab, width)
  }
}

test "at every stage, nothing is cut off on a phone of any size, held either way" {
  set_time_limit(120s)
  tab = open_game("/?case=3")
  tab.set_reduced_motion(true)
  put_case_3_at(tab, each(Stage.all))
  expect_whole_on_every_phone(tab)
}

test "nor is the help or the casebook, with a long title and the highest number" {
  set_time_limit(120s)
  tab = open_game("/?case=9999")
  tab.set_reduced_motion(true)
  lights_out(tab)
  tab.click(each("How to play", "Casebook"))
  expect_whole_on_every_phone(tab)
}

const style_css: [u8] = embed "../style.css"
const app_css: [u8] = embed "app.css"
const dossier_css: [u8] = embed "dossier.css"
const replay_css: [u8] = embed "replay.css"

fn phone_queries(sheet: [u8]) -> List<Text> {
  text = sheet.utf8_lossy()
  queries = text.lines().filter(line => line.starts_with("@media") and line.contains("landscape"))
  queries.map(line => Text(line))
}

test "the style sheets agree on what a phone is" {
  sideways = "(orientation: landscape) and (max-height: 520px)"
  phone = "@media (max-width: 480px), {sideways} \{"
  for sheet in [style_css, dossier_css, replay_css] { expect phone_queries(sheet) == [phone] }
  expect phone_queries(app_css) == [phone, "@media {sideways} \{"]
}
