// A screen reader finds in words all that the picture shows of the puzzle.
import test_tabs { BrowserTab, css }
import ./helpers/case_3 { Stage, put_case_3_at }
import ./helpers/playing { open_game, take_chair, try_moves }
import ./helpers/reading { drawn_chair, drawn_place }
import ./party { Focus, Landmark, Prop, Suspect }
import ./ring { all_chairs }

with test_tabs

fn expect_my_chair(tab: BrowserTab, chair: Int) {
  for other in 1..=8 {
    expect tab.screen().contains("You are in chair {other}.") == (other == chair)
  }
}

test "a screen reader is told where I am, and the fire and the window" {
  tab = open_game("/?case=4")
  expect_my_chair(tab, 6)
  expect tab.is_visible("The fire is behind chair 8.")
  expect tab.is_visible("The window is behind chair 2.")
  tab.click("Take chair 3")
  expect_my_chair(tab, 3)
  tab.press("escape")
  expect_my_chair(tab, 6)
  for chair in [3, 1] { take_chair(tab, chair) }
  expect_my_chair(tab, 1)
  tab.click("Replay blackout 1")
  expect_my_chair(tab, 3)
  for button in ["Close", "Rehearse"] { tab.click(button) }
  try_moves(tab, ["7"])
  expect_my_chair(tab, 7)
  tab.click("Leave")
  expect_my_chair(tab, 1)
}

fn drawn_behind(tab: BrowserTab, landmark: Landmark) -> Int {
  transform = tab.attribute(css("g:has(> [data-landmark={landmark.name}])"), "transform") else ""
  chair = all_chairs.find_where(chair => transform.starts_with("rotate({45 * chair})"))
  (chair else panic("it isn't behind a chair")) + 1
}

// A new kind of thing for a habit to be about has to be given its words here.
fn is_told_as_drawn(tab: BrowserTab, focus: Focus) -> Bool {
  match focus {
    :suspect(suspect) => tab.has_text(
      css(".suspect:nth-child({Int(suspect) + 1})"),
      "In chair {drawn_chair(tab, suspect.name)},",
    )
    :prop(prop) => tab.is_visible("The {prop.name}, at chair {drawn_place(tab, prop.name)}")
    :landmark(landmark) =>
      tab.is_visible("The {landmark.name} is behind chair {drawn_behind(tab, landmark)}.")
    :detective => tab.is_visible("You are in chair {drawn_chair(tab, "detective")}.")
  }
}

test "at every stage, whatever a habit can be about is said to be where it's drawn" {
  set_time_limit(120s)
  tab = open_game("/?case=3")
  put_case_3_at(tab, each(Stage.all))
  focuses = Suspect.all.map(suspect => Focus.suspect(suspect))
    + Prop.all.map(prop => Focus.prop(prop))
    + Landmark.all.map(landmark => Focus.landmark(landmark))
    + [Focus.detective]
  expect focuses.filter(focus => not is_told_as_drawn(tab, focus)) == []

  // Distances and ties can't be worked out without this.
  expect tab.is_visible("The chairs are numbered 1 to 8, clockwise round the table.")
}
