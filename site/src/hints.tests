import test_tabs { css }
import ./helpers/playing {
  lights_out, move_prop, open_game, open_rehearsal, press_keys, take_chair, try_moves,
}
import ./helpers/reading { drawn_place, listed_steps, prompt }
import ./stories { stories }

test "following the hints solves each case in par" {
  var inquiry = Inquiry(stories[each(0..stories.size)])
  for left in reverse 1..=inquiry.mystery.par {
    hint = hint_for(inquiry)
    move = hint.move else panic("there's a way")

    // On the way to par, it counts down, and never says that par is out of reach.
    expect hint.text.starts_with("You can finish in {left} blackout")
    if move is :place(prop, _) { expect hint.text.ends_with("Think about the {prop.name}.") }
    expect inquiry.play(move)
  }

  expect inquiry.stars() == 3
}

fn said(blackouts: Int, is_par_lost: Bool, nudge: Nudge) -> Text {
  wording(Advice { move: :sit(0), blackouts, is_par_lost, nudge })
}

test said {
  1, false, :prop(:sherry) => "You can finish in 1 blackout. Think about the sherry."
  2, false, :prop(:cat)    => "You can finish in 2 blackouts. Think about the cat."
  3, false, :prop(:trifle) => "You can finish in 3 blackouts. Think about the trifle."
  4, false, :chair         => "You can finish in 4 blackouts. Think about your own chair."
  2, false, :nothing       => "You can finish in 2 blackouts. Have you thought of doing nothing?"
}

test "doing nothing means staying in the present chair" {
  // In case 8 the detective starts in chair 2, and has now taken chair 1.
  expect hint_for(Inquiry.resume(stories[7], [:sit(0)])) == Hint {
    text: "Par is out of reach unless you undo, but you can finish in 4 blackouts."
      + " Have you thought of doing nothing?",
    move: Move.sit(0),
  }
}

test "a hint says so when there's no short way left" {
  inquiry = Inquiry.resume(stories[9], [:place(:trifle, 6)])
  expect hint_for(inquiry) == Hint {
    text: "From here it would take more than 4 blackouts. Undo, or start over.",
    move: none,
  }
}

test "a hint nudges first, and only plans the move when asked again" with test_tabs {
  tab = open_game("/?case=2")
  tab.click("Hint")
  expect tab.texts(css(".hint")) == ["You can finish in 1 blackout. Think about the sherry."]
  expect drawn_place(tab, "sherry") == 8

  // An object that's in the hand is put back first.
  tab.click("The cat, at chair 6")
  tab.click("Show me")
  expect prompt(tab) == "Your plan: Move the sherry to chair 2."
  lights_out(tab)
  expect tab.is_visible("It was the Bishop!")
}

test "a hint is about the room as it is now" with test_tabs {
  tab = open_game("/")
  tab.click("Hint")
  lights_out(tab)
  expect tab.count(css(".hint")) == 0
  tab.click("Hint")
  expect tab.texts(css(".hint")) == [
    "Par is out of reach unless you undo, but you can finish in 1 blackout. Think about your own chair.",
  ]
  tab.click("Start over")
  expect tab.count(css(".hint")) == 0 and tab.texts(css(".tally")) == ["0 blackouts · par 1"]
}

test "in a rehearsal, a hint counts the steps against par" with test_tabs {
  tab = open_rehearsal(3, ["1"])
  tab.click("Hint")
  expect tab.texts(css(".hint")) == ["You can finish in 1 blackout. Think about the cat."]
  tab.press("u")
  try_moves(tab, ["", "1"])
  tab.click("Hint")
  expect tab.texts(css(".hint")) == [
    "Par is out of reach unless you undo, but you can finish in 1 blackout. Think about the cat.",
  ]
  for button in ["Show me", "Try it"] { tab.click(button) }
  expect prompt(tab) == "That would do it, in 3 blackouts." and tab.is_disabled("Hint")
  tab.press("h")
  expect tab.count(css(".hint")) == 0
}

test "in a change, a hint counts the real blackouts and only the steps before it" with test_tabs {
  tab = open_game("/?case=3")
  take_chair(tab, 1)
  tab.click("Rehearse")
  try_moves(tab, ["", "c 3"])
  for button in ["Change step 1", "Hint"] { tab.click(button) }
  expect tab.texts(css(".hint")) == ["You can finish in 1 blackout. Think about the cat."]
  for button in ["Change step 2", "Hint"] { tab.click(button) }
  expect tab.texts(css(".hint"))[0].starts_with("Par is out of reach")
  tab.click("Leave")
  expect tab.count(css(".hint")) == 0
}

test "while no step can be added, a hint nudges but plans nothing" with test_tabs {
  tab = open_rehearsal(3, ["1", "s 3", "s 4", "c 3"])
  tab.click("Remove step 3")
  tab.press("h")
  expect tab.count(css(".hint")) == 1 and tab.is_disabled("Show me")
  tab.press("h")
  expect prompt(tab).starts_with("Step 3 is blocked")
}

test "a hint to do nothing is tried as staying put" with test_tabs {
  tab = open_rehearsal(8, ["1"])
  for button in ["Hint", "Show me", "Try it"] { tab.click(button) }
  expect listed_steps(tab) == ["1. Take chair 1", "2. Stay put"]
}

test "a replay keeps the plan and the hint, but Rehearse keeps only the plan" with test_tabs {
  tab = open_game("/?case=3")
  take_chair(tab, 1)
  press_keys(tab, "h c 4 c")
  expect prompt(tab) == "Choose an empty place for the cat."
  press_keys(tab, "r escape")
  expect prompt(tab) == "Your plan: Move the cat to chair 4."
  expect tab.texts(css(".hint")) == ["You can finish in 1 blackout. Think about the cat."]
  expect tab.is_visible("Show me") and not tab.is_visible("Hint")
  tab.press("e")
  expect prompt(tab) == "Your plan: Move the cat to chair 4." and tab.count(css(".hint")) == 0
  expect tab.is_visible("Hint") and not tab.is_visible("Show me")
}

test "with no short way left, asking again plans nothing, and Undo finds one" with test_tabs {
  tab = open_game("/?case=10")
  move_prop(tab, "trifle", 7)
  lights_out(tab)
  tab.press("h")
  expect tab.texts(css(".hint"))
    == ["From here it would take more than 4 blackouts. Undo, or start over."]
  expect tab.is_visible("Hint") and not tab.is_visible("Show me")
  tab.press("h")
  expect prompt(tab).ends_with("Take a chair, move an object or stay put.")
  press_keys(tab, "u h")
  expect tab.texts(css(".hint")) == ["You can finish in 4 blackouts. Think about your own chair."]
}
