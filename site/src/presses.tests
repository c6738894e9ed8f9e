// One press acts once, even if the key is held or the click is double.
import test_tabs { BrowserTab, css, wait }
import ./helpers/case_3 { Stage, put_case_3_at }
import ./helpers/playing {
  lights_out, move_prop, open_game, open_rehearsal, open_still, press_keys, take_chair,
}
import ./helpers/reading {
  drawn_place, drawn_seating, in_place, is_rehearsing, listed_steps, notebook, outcomes, prompt,
}
import ./helpers/saves { saved_progress }
import ./keys

with test_tabs

fn hold(tab: BrowserTab, key: Str) {
  tab.key_down(key)
  for _ in 0..10 { tab.key_repeat(key) }
  tab.key_up(key)
}

test "holding U after Play again brings the game back, and undoes none of it" {
  tab = open_game("/?case=3")
  take_chair(tab, 1)
  move_prop(tab, "cat", 3)
  lights_out(tab)
  tab.click("Play again")
  hold(tab, "u")
  expect notebook(tab) == ["1. Take chair 1", "2. Move the cat to chair 3"]
  expect tab.has_text(css(".score"), "Solved in 2 blackouts. Nobody could do it in fewer.")
  tab.press("u")
  expect notebook(tab) == ["1. Take chair 1"]
}

test "a double click on Undo takes back one blackout, and a later click takes another" {
  tab = open_game("/?case=3")
  for chair in [2, 3, 4] { take_chair(tab, chair) }
  tab.double_click("Undo")
  expect notebook(tab) == ["1. Take chair 2", "2. Take chair 3"]
  wait(2s)
  tab.click("Undo")
  expect notebook(tab) == ["1. Take chair 2"]
}

test "in a rehearsal, a double click on Undo or a held L acts once, but quick presses all count" {
  tab = open_rehearsal(3, ["1", "2", "3"])
  tab.double_click("Undo")
  expect listed_steps(tab) == ["1. Take chair 1", "2. Take chair 2"]
  expect outcomes(tab) == in_place([3, 0])
  press_keys(tab, "u u")
  expect listed_steps(tab) == []
  tab.press("1")
  hold(tab, "l")
  expect listed_steps(tab) == ["1. Take chair 1"]
}

test "nothing can be changed in the dark, and a double click is one blackout" {
  tab = open_game("/")
  move_prop(tab, "cat", 4)
  tab.double_click("Lights out")
  expect tab.is_disabled("Take chair 1") and tab.is_disabled("Undo")
  wait(8s)
  tab.click("Undo")
  expect drawn_seating(tab) == [7, 8, 4, 1, 3, 6] and drawn_place(tab, "cat") == 8
  expect tab.is_disabled("Undo")
}

test "a double click on either button leaves the offer standing, and U takes it" {
  (chair, button) = each((1, "Play again"), (4, "Start over"))
  tab = open_game("/")
  tab.resize(each(390, 1280), 800)
  take_chair(tab, chair)
  tab.double_click(button)
  wait(4s)
  expect prompt(tab) == "Started over. Undo brings back 1 blackout."
  tab.press("u")
  expect notebook(tab) == ["1. Take chair {chair}"]
}

test "a double click removes one step, and one on any other button plays nothing" {
  tab = open_rehearsal(9, ["2", "3", "4", "5"])
  (width, height) = each((390, 700), (1280, 800))
  tab.resize(width, height)
  tab.double_click("Remove step 1")
  expect listed_steps(tab) == ["1. Take chair 3", "2. Take chair 4", "3. Take chair 5"]
  for button in ["Leave", "Change step 3"] { tab.double_click(button) }
  wait(4s)
  expect is_rehearsing(tab) and listed_steps(tab).size == 3 and notebook(tab) == []
}

test "Play it ends the offer, and a double click plays the steps once" {
  tab = open_game("/?case=9")
  take_chair(tab, 2)
  for button in ["Start over", "Rehearse", "Try it"] { tab.click(button) }
  tab.double_click("Play it")
  wait(8s)
  tab.click("Undo")
  expect notebook(tab) == [] and tab.is_disabled("Undo")
}

// It reads the page's own list of keys, so it covers any that's added later.
test "at every stage, holding any key but an arrow does just what pressing it does" {
  set_time_limit(120s)
  stage = each(Stage.all)
  tab = open_game("/?case=3")
  for key in keys.commands.map(command => Text(command.keys)) + ["3"] {
    if key == "left" or key == "right" { continue }
    put_case_3_at(tab, stage)
    tab.press(key)
    pressed = tab.screen()
    put_case_3_at(tab, stage)
    hold(tab, key)
    expect tab.screen() == pressed
  }
}

test "a held arrow goes on through a replay" {
  tab = open_game("/?case=3")
  put_case_3_at(tab, :replaying)
  tab.key_down("right")
  for _ in 0..3 { tab.key_repeat("right") }
  tab.key_up("right")
  expect tab.is_visible("5 of 6 seated")
  hold(tab, "left")
  expect tab.is_visible("0 of 6 seated")
}

// The blackouts and the steps that are saved for case 3.
fn count_kept(tab: BrowserTab) -> (Int, Int) {
  kept = saved_progress(tab)
  (kept.moves(3).size, kept.steps(3).size)
}

// These are whichever buttons are there, so the tests cover any that's added later.
fn buttons_at(tab: BrowserTab, stage: Stage) -> List<Text> {
  put_case_3_at(tab, stage)
  [".desk button", ".moves li:first-child button"].flat_map(
    place => tab.texts(css("{place}:enabled")).map(label => css(place, text: label))
  )
}

test "at every stage, holding Enter on any button does just what pressing it does" {
  set_time_limit(120s)
  stage = each(Stage.all)
  tab = open_game("/?case=3")
  for button in buttons_at(tab, stage) {
    put_case_3_at(tab, stage)
    tab.press_in(button, "enter")
    pressed = tab.screen()
    put_case_3_at(tab, stage)
    tab.focus(button)
    hold(tab, "enter")
    expect tab.screen() == pressed
  }
}

test "at every stage, a double click on any button takes back no more than a click does" {
  set_time_limit(120s)
  stage = each(Stage.all)
  tab = open_still(3)
  for button in buttons_at(tab, stage) {
    put_case_3_at(tab, stage)
    tab.click(button)
    (blackouts, steps) = count_kept(tab)
    put_case_3_at(tab, stage)
    tab.double_click(button)
    expect count_kept(tab).0 >= blackouts and count_kept(tab).1 >= steps
  }
}
