// Ways for page tests to open the game and play it. Chairs count from 1, as they do on the page.
import test_tabs { BrowserTab, css, open_blank_tab, wait }
import ./reading { drawn_place }
import ./saves { write_save }

// Sound needs a real browser, which is slow, so most tests play without it.
pub fn open_game(address: Str, save: Str? = none) -> BrowserTab {
  tab = open_blank_tab()
  tab.store(:local, "musical-chairs-sound", "false")
  if save is some(text) { write_save(tab, text) }
  tab.visit(address)
  tab
}

// With nothing gliding, a box can be measured as soon as it's drawn.
pub fn open_still(number: Int) -> BrowserTab {
  tab = open_game("/?case={number}")
  tab.set_reduced_motion(true)
  tab
}

// One of two tabs, which share what's saved.
pub type Side = left | right

pub fn open_two_tabs(number: Int) -> [BrowserTab; 2] {
  [open_game("/?case={number}"), open_game("/?case={number}")]
}

// Presses each key in turn, as in "c 3 l". "" presses none.
pub fn press_keys(tab: BrowserTab, keys: Str) {
  for key in keys.split(' ') {
    if not key.is_empty() { tab.press(key) }
  }
}

pub fn lights_out(tab: BrowserTab) {
  tab.click("Lights out")
  wait(4s)
}

pub fn take_chair(tab: BrowserTab, chair: Int) {
  tab.click("Take chair {chair}")
  lights_out(tab)
}

pub fn open_case(tab: BrowserTab, number: Int) {
  tab.click("Casebook")
  tab.click(css("dialog li a[href$='case={number}']"))
}

pub fn move_prop(tab: BrowserTab, prop: Str, chair: Int) {
  tab.click("The {prop}, at chair {drawn_place(tab, prop)}")
  tab.click("Put the {prop} at chair {chair}")
}

// Plans each move by its keys, as in "2" or "c 3", and presses Try it. "" stays put.
pub fn try_moves(tab: BrowserTab, moves: [Str]) {
  for move in moves {
    press_keys(tab, move)
    tab.click("Try it")
  }
}

pub fn open_rehearsal(number: Int, moves: [Str]) -> BrowserTab {
  tab = open_game("/?case={number}")
  tab.click("Rehearse")
  try_moves(tab, moves)
  tab
}
