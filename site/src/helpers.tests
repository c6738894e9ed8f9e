// Ways for page tests to read the picture. Chairs count from 1 here, as they do on the page.
import test_tabs { BrowserTab, css, open_blank_tab, wait }

pub const suspects: List<Text> = ["duchess", "bishop", "colonel", "professor", "actress", "nephew"]

// The chair nearest to the angle in a transform that starts with "rotate(90deg)".
fn chair_at(tab: BrowserTab, selector: Str) -> Int {
  style = tab.attribute(css(selector), "style") else panic("it has no style")
  rest = style.cut_text("rotate(").1 else panic("it isn't rotated")
  degrees = rest.cut_text("deg").0.to_int() else panic("its angle isn't a number")
  (degrees + 22).floor_div(45).floor_mod(8) + 1
}

pub fn drawn_chair(tab: BrowserTab, person: Str) -> Int {
  chair_at(tab, "[data-person={person}] .glide")
}

pub fn drawn_seating(tab: BrowserTab) -> List<Int> { suspects.map(name => drawn_chair(tab, name)) }

pub fn drawn_place(tab: BrowserTab, prop: Str) -> Int { chair_at(tab, "[data-prop={prop}]") }

pub fn prompt(tab: BrowserTab) -> Text { tab.texts(css(".desk [role=status]")).join(" ") }

pub fn heading(tab: BrowserTab) -> Text { tab.texts(css(".brief h2")).join("") }

pub fn stars_in_casebook(tab: BrowserTab, number: Int) -> Int {
  tab.click("Casebook")
  stars = tab.count(css("dialog li a[href$='case={number}'] .earned"))
  tab.click("Close")
  stars
}

pub fn lights_out(tab: BrowserTab) {
  tab.click("Lights out")
  wait(4s)
}

pub fn take_chair(tab: BrowserTab, chair: Int) {
  tab.click("Take chair {chair}")
  lights_out(tab)
}

pub fn open_case(tab: BrowserTab, number: Int) {
  tab.click("Casebook")
  tab.click(css("dialog li a[href$='case={number}']"))
}

pub fn move_prop(tab: BrowserTab, prop: Str, chair: Int) {
  tab.click("The {prop}, at chair {drawn_place(tab, prop)}")
  tab.click("Put the {prop} at chair {chair}")
}

// Sound needs a real browser, which is slow, so most tests play without it.
pub fn open_game(address: Str) -> BrowserTab {
  tab = open_blank_tab()
  tab.store(:local, "musical-chairs-sound", "false")
  tab.visit(address)
  tab
}

// Plans each move by its keys, as in "2" or "c 3", and presses Try it. "" stays put.
pub fn try_moves(tab: BrowserTab, moves: [Str]) {
  for move in moves {
    for key in move.split(' ') {
      if not key.is_empty() { tab.press(key) }
    }

    tab.click("Try it")
  }
}

pub fn open_rehearsal(number: Int, moves: [Str]) -> BrowserTab {
  tab = open_game("/?case={number}")
  tab.click("Rehearse")
  try_moves(tab, moves)
  tab
}

pub fn is_rehearsing(tab: BrowserTab) -> Bool { tab.count(css(".blueprint")) == 1 }

pub fn listed_steps(tab: BrowserTab) -> List<Text> { tab.texts(css(".step")) }

pub fn outcomes(tab: BrowserTab) -> List<Text> { tab.texts(css(".outcome")) }

pub fn in_place(counts: [Int]) -> List<Text> { counts.map(count => "{count} of 6 in place") }

pub fn notebook(tab: BrowserTab) -> List<Text> { tab.texts(css(".move")) }

// Each kind of screen in case 3, with what's saved for it and the keys that are then pressed.
pub table Stage | entry: Str                                | keys: Str {
  fresh         | `"moves":[]`                              | "h"
  carrying      | `"moves":[]`                              | "c"
  playing       | `"moves":[{"sit":1},{"sit":2},{"sit":3}]` | "h"
  started_over  | `"erased":[{"sit":1},{"sit":2}]`          | ""
  replaying     | `"moves":[{"sit":0}]`                     | "r right"
  rehearsing    | `"moves":[{"sit":1},{"sit":2}]`           | "e 1 l 2 l s 3 l"
  solved        | `"moves":[{"sit":0},{"place":["cat",2]}],"stars":3` | ""
  playing_again | `"erased":[{"sit":0},{"place":["cat",2]}],"stars":3` | ""
}

// Loading the page is slow, so this saves as another tab would. The first two saves call off
// whatever the tab had begun, and close any rehearsal.
pub fn go_to(tab: BrowserTab, stage: Stage) {
  if tab.address() != "/?case=3" { tab.visit("/?case=3") }
  for saved in [Stage.fresh, Stage.solved, stage] {
    tab.store(:local, "musical-chairs", `{"latest":3,"files":[[3,{` + saved.entry + "}]]}")
  }

  for key in stage.keys.split(' ') {
    if not key.is_empty() { tab.press(key) }
  }
}
