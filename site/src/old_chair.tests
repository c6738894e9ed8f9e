// Each reason in a replay ends with a sentence about the chair that the suspect had on the night.
import test_tabs { BrowserTab, css }
import ./helpers/playing { lights_out, move_prop, open_game, open_rehearsal, take_chair }

with test_tabs

// The headline and the last sentence of the choice that's showing.
fn ending(tab: BrowserTab) -> Text {
  headline = tab.texts(css(".account h3"))[0]
  sentences = tab.texts(css(".account p"))[0].split_text(". ").list()
  "{headline}: {sentences[sentences.size - 1]}"
}

fn next_endings(tab: BrowserTab, count: Int) -> List<Text> {
  var endings = List<Text>()
  for _ in 0..count {
    tab.click("Next")
    endings.push(ending(tab))
  }

  endings
}

const duchess_passes_by =
  "The Duchess takes chair 8: Her old chair, 3, is free, but suits her habit less well."

test "an old chair is free if nobody has it yet, even if someone takes it later" {
  tab = open_game("/?case=3")
  take_chair(tab, 1)
  tab.click("Replay")
  expect not tab.has_text(css(".account"), "old chair")
  expect next_endings(tab, 2)[0] == duchess_passes_by
  expect tab.texts(css(".account p")) == [
    "He avoids you, and you are in chair 1. The farthest free chair is 5, which is 4 places away."
      + " That is his old chair, 5.",
  ]
  expect next_endings(tab, 2)[1].starts_with("The Professor keeps chair 3:")
}

test "you can be the one in the way, and Back tells of the old chair again" {
  tab = open_game("/?case=3")
  take_chair(tab, 2)
  tab.click("Replay")
  expect next_endings(tab, 3)[2]
    == "The Colonel takes chair 1: He would have taken his old chair, 2, but you have it."
  tab.click("Back")
  expect ending(tab)
    == "The Bishop takes chair 6: His old chair, 5, is free, but suits his habit less well."
}

test "a rehearsal's replay tells of the old chairs, and of a suspect who is in the way" {
  tab = open_rehearsal(9, ["2", "s 4", "c 3", "t 1"])
  tab.click("Replay step 4")
  expect next_endings(tab, 3) == [
    "The Duchess keeps chair 3: That is her old chair, 3.",
    "The Bishop keeps chair 4: His old chair, 5, is free, but suits his habit less well.",
    "The Colonel keeps chair 5: He would have taken his old chair, 4, but the Bishop has it.",
  ]
}

test "at the verdict all six have their old chairs, but an earlier blackout is told as it was" {
  tab = open_game("/?case=3")
  take_chair(tab, 1)
  move_prop(tab, "cat", 3)
  lights_out(tab)
  tab.click("Replay")

  expect next_endings(tab, 6) == [
    "The Duchess takes chair 3: That is her old chair, 3.",
    "The Bishop keeps chair 5: That is his old chair, 5.",
    "The Colonel keeps chair 2: That is his old chair, 2.",
    "The Professor takes chair 4: That is her old chair, 4.",
    "The Actress takes chair 7: That is her old chair, 7.",
    "The Nephew keeps chair 6: That is his old chair, 6.",
  ]
  tab.click("Replay blackout 1")
  expect next_endings(tab, 1) == [duchess_passes_by]
}

test "a tie isn't called a worse fit, and nobody is blamed for a chair that wasn't wanted" {
  tab = open_game("/?case=6")
  move_prop(tab, "trifle", 7)
  lights_out(tab)
  tab.click("Replay")
  expect next_endings(tab, 6)[2..] == [
    "The Colonel keeps chair 6: His old chair, 8, is free, but loses the tie.",
    "The Professor keeps chair 3: Her old chair, 7, suits her habit less well, and besides, you have it.",
    "The Actress takes chair 5: Her old chair, 3, would lose a tie with chair 5, and besides, the Professor has it.",
    "The Nephew takes chair 8: He would have taken his old chair, 6, but the Colonel has it.",
  ]
}
