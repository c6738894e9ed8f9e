import test_tabs { BrowserTab, css }
import ./helpers/playing {
  lights_out, move_prop, open_game, open_rehearsal, press_keys, take_chair, try_moves,
}
import ./helpers/reading {
  drawn_chair, drawn_place, drawn_seating, is_rehearsing, listed_steps, notebook, prompt,
}

with test_tabs

test "a replay starts from the old chairs, tells each choice, and ends where the blackout did" {
  tab = open_game("/")
  take_chair(tab, 4)
  tab.click("Replay")
  expect drawn_seating(tab) == [7, 8, 4, 1, 3, 6] and tab.is_disabled("Back")
  var headlines = List<Text>()
  for _ in 0..6 {
    tab.click("Next")
    headlines.extend(tab.texts(css(".account h3")))
  }

  expect headlines == [
    "The Duchess takes chair 8",
    "The Bishop takes chair 7",
    "The Colonel takes chair 6",
    "The Professor keeps chair 1",
    "The Actress takes chair 2",
    "The Nephew takes chair 3",
  ]
  expect drawn_seating(tab) == [8, 7, 6, 1, 2, 3]
  tab.click("Finish")
  expect tab.texts(css(".tally")) == ["1 blackout · par 1"] and tab.is_enabled("Lights out")
}

test "each free chair is marked with its distance from what the habit is about" {
  tab = open_game("/")
  take_chair(tab, 7)
  tab.click("Replay")
  tab.click("Next")
  expect tab.count(css(".clockwise")) == 0
  expect tab.attribute(css(".anchor.away"), "transform") == "rotate(270)"

  // The Bishop wants the sherry at 7, which is yours, and his own chair 8 ties with chair 6.
  tab.click("Next")
  expect tab.texts(css(".gap")) == ["2 away", "3 away", "3 away", "2 away", "1 away", "1 away"]
  expect tab.attribute(css(".gap.chosen"), "data-chair") == "8"
  expect tab.attribute(css(".gap.tied"), "data-chair") == "6"
  expect tab.count(css(".clockwise")) == 0
}

test "an arrow goes clockwise from the suspect's own chair to the one that wins a tie" {
  // The Colonel, from chair 4, can't have chair 6. Chair 5 comes before chair 7.
  tab = open_game("/")
  move_prop(tab, "sherry", 1)
  lights_out(tab)
  tab.click("Replay")
  for _ in 0..3 { tab.click("Next") }
  expect tab.texts(css(".account h3")) == ["The Colonel takes chair 5"]
  expect tab.attribute(css(".shaft"), "d") == "M160 160 A226 226 0 0 1 0 226"
  expect tab.attribute(css(".shaft + path"), "transform") == "rotate(180) translate(0 -226)"
}

test "the notebook lists each move, and replays an earlier one without changing the case" {
  tab = open_game("/")
  take_chair(tab, 4)
  move_prop(tab, "cat", 5)
  lights_out(tab)
  lights_out(tab)
  expect notebook(tab) == ["1. Take chair 4", "2. Move the cat to chair 5", "3. Stay in chair 4"]
  expect tab.texts(css(".placed"))[..2] == ["4 of 6 in place", "3 of 6 in place"]

  tab.click("Take chair 2")
  tab.click("Replay blackout 1")
  expect drawn_place(tab, "cat") == 8 and drawn_chair(tab, "detective") == 4
  expect tab.is_disabled("Take chair 1")
  tab.click("Close")
  expect drawn_place(tab, "cat") == 5 and prompt(tab) == "Your plan: Take chair 2."
}

test "the winning blackout can be replayed, and then the verdict comes back" {
  tab = open_game("/")
  take_chair(tab, 1)
  tab.click("Replay")
  expect tab.count(css(".spotlight")) == 0
  tab.click("Close")
  expect tab.count(css(".spotlight")) == 1 and tab.is_visible("It was the Nephew!")
}

test "the words, the arrow and the list all follow a tie that goes the long way round" {
  tab = open_game("/")
  move_prop(tab, "sherry", 6)
  lights_out(tab)
  tab.click("Replay")
  for _ in 0..2 { tab.click("Next") }
  expect tab.texts(css(".account p")) == [
    "He edges toward the sherry, which is at chair 6. Chair 6 would be nearer, but the Duchess has it."
      + " The nearest free chairs are 5 and 7, each 1 place away."
      + " Going clockwise from his own chair 8, chair 5 comes first."
      + " His old chair, 7, is free, but loses the tie.",
  ]
  expect tab.attribute(css(".shaft"), "d") == "M-160 -160 A226 226 0 1 1 0 226"
  expect tab.texts(css(".chairs")) == ["6 → 5", "5 → 7", "4 → 6", "1 → 8", "3 → 2", "6 → 3"]
}

test "a replay opens with the move that was made" {
  tab = open_game("/")
  take_chair(tab, 4)
  tab.click("Replay")
  expect tab.has_text(css(".account p"), "Your move was: Take chair 4.")
}

test "someone who sat down several turns ago isn't said to be standing" {
  tab = open_game("/?case=6")
  lights_out(tab)
  tab.click("Replay")
  for _ in 0..5 { tab.click("Next") }
  expect tab.has_text(
    css(".account p"),
    "She edges toward the Duchess, who has just sat down in chair 4.",
  )
  expect tab.texts(css("[data-person].standing")) == ["Nephew"] and drawn_chair(tab, "duchess") == 4
}

test "a replay says which blackout it is, and how many have sat down" {
  tab = open_game("/")
  take_chair(tab, 4)
  lights_out(tab)
  tab.click("Replay blackout 1")
  for _ in 0..2 { tab.click("Next") }
  expect tab.texts(css(".desk .caption span"))
    == ["Blackout 1, with the lights on", "2 of 6 seated"]
}

test "a step that runs has a replay, and the rehearsal is still open afterward" {
  tab = open_rehearsal(3, ["1"])
  tab.click("Replay step 1")
  for _ in 0..2 { tab.click("Next") }
  expect tab.texts(css(".account h3, .account p")) == [
    "The Bishop takes chair 5",
    "He avoids you, and you are in chair 1. The farthest free chair is 5, which is 4 places away."
      + " That is his old chair, 5.",
  ]
  if each(true, false) { tab.click("Close") } else { tab.press("escape") }
  expect is_rehearsing(tab) and listed_steps(tab) == ["1. Take chair 1"]
}

test "steps are replayed under their own numbers, apart from the real blackouts" {
  tab = open_game("/")
  take_chair(tab, 4)
  press_keys(tab, "e r")
  expect tab.is_disabled("Replay")
  try_moves(tab, ["c 5", "c 2", "s 5"])
  tab.click("Move step 3 earlier")
  expect tab.is_disabled("Replay step 2") and tab.is_disabled("Replay step 3")
  tab.press("r")
  expect tab.texts(css(".desk .caption span"))[0] == "Step 1 of the rehearsal"
  expect tab.has_text(css(".account p"), "Your move was: Move the cat to chair 5.")
  tab.click("Replay blackout 1")
  expect tab.texts(css(".desk .caption span"))[0] == "Blackout 1, with the lights on"
  expect tab.has_text(css(".account p"), "Your move was: Take chair 4.")
}

test "in a replay, R starts the latest blackout's, and U closes it and undoes that blackout" {
  tab = open_game("/?case=3")
  for chair in [2, 3] { take_chair(tab, chair) }
  for button in ["Replay blackout 1", "Next", "Next"] { tab.click(button) }
  tab.press("r")
  expect tab.texts(css(".desk .caption span"))
    == ["Blackout 2, with the lights on", "0 of 6 seated"]
  tab.press("u")
  expect tab.count(css(".account")) == 0 and notebook(tab) == ["1. Take chair 2"]
  expect drawn_seating(tab) == [8, 6, 1, 3, 4, 5]
}

// The headline of the choice that's showing, and its last sentence, which is about the old chair.
fn ending(tab: BrowserTab) -> Text {
  headline = tab.texts(css(".account h3"))[0]
  sentences = tab.texts(css(".account p"))[0].split_text(". ").list()
  "{headline}: {sentences[sentences.size - 1]}"
}

fn next_endings(tab: BrowserTab, count: Int) -> List<Text> {
  var endings = List<Text>()
  for _ in 0..count {
    tab.click("Next")
    endings.push(ending(tab))
  }

  endings
}

const duchess_passes_by =
  "The Duchess takes chair 8: Her old chair, 3, is free, but suits her habit less well."

test "an old chair is free if nobody has it yet, even if someone takes it later" {
  tab = open_game("/?case=3")
  take_chair(tab, 1)
  tab.click("Replay")
  expect not tab.has_text(css(".account"), "old chair")
  expect next_endings(tab, 2)[0] == duchess_passes_by
  expect tab.texts(css(".account p")) == [
    "He avoids you, and you are in chair 1. The farthest free chair is 5, which is 4 places away."
      + " That is his old chair, 5.",
  ]
  expect next_endings(tab, 2)[1].starts_with("The Professor keeps chair 3:")
}

test "you can be the one in the way, and Back tells of the old chair again" {
  tab = open_game("/?case=3")
  take_chair(tab, 2)
  tab.click("Replay")
  expect next_endings(tab, 3)[2]
    == "The Colonel takes chair 1: He would have taken his old chair, 2, but you have it."
  tab.click("Back")
  expect ending(tab)
    == "The Bishop takes chair 6: His old chair, 5, is free, but suits his habit less well."
}

test "a rehearsal's replay tells of the old chairs, and of a suspect who is in the way" {
  tab = open_rehearsal(9, ["2", "s 4", "c 3", "t 1"])
  tab.click("Replay step 4")
  expect next_endings(tab, 3) == [
    "The Duchess keeps chair 3: That is her old chair, 3.",
    "The Bishop keeps chair 4: His old chair, 5, is free, but suits his habit less well.",
    "The Colonel keeps chair 5: He would have taken his old chair, 4, but the Bishop has it.",
  ]
}

test "at the verdict all six have their old chairs, but an earlier blackout is told as it was" {
  tab = open_game("/?case=3")
  take_chair(tab, 1)
  move_prop(tab, "cat", 3)
  lights_out(tab)
  tab.click("Replay")

  expect next_endings(tab, 6) == [
    "The Duchess takes chair 3: That is her old chair, 3.",
    "The Bishop keeps chair 5: That is his old chair, 5.",
    "The Colonel keeps chair 2: That is his old chair, 2.",
    "The Professor takes chair 4: That is her old chair, 4.",
    "The Actress takes chair 7: That is her old chair, 7.",
    "The Nephew keeps chair 6: That is his old chair, 6.",
  ]
  tab.click("Replay blackout 1")
  expect next_endings(tab, 1) == [duchess_passes_by]
}

test "a tie isn't called a worse fit, and nobody is blamed for a chair that wasn't wanted" {
  tab = open_game("/?case=6")
  move_prop(tab, "trifle", 7)
  lights_out(tab)
  tab.click("Replay")
  expect next_endings(tab, 6)[2..] == [
    "The Colonel keeps chair 6: His old chair, 8, is free, but loses the tie.",
    "The Professor keeps chair 3: Her old chair, 7, suits her habit less well, and besides, you have it.",
    "The Actress takes chair 5: Her old chair, 3, would lose a tie with chair 5, and besides, the Professor has it.",
    "The Nephew takes chair 8: He would have taken his old chair, 6, but the Colonel has it.",
  ]
}
