import test_tabs { css }
import ./helpers { drawn_place, lights_out, prompt, open_game }
import ./stories { stories }

test "following the hints solves each case in par" {
  var case = Inquiry(stories[each(0..stories.size)])
  for left in reverse 1..=case.mystery.par {
    hint = hint_for(case)
    move = hint.move else panic("there's a way")

    // On the way to par, it counts down, and never says that par is out of reach.
    expect hint.text.starts_with("You can finish in {left} blackout")
    if move is :place(prop, _) { expect hint.text.ends_with("Think about the {prop.name}.") }
    expect case.play(move)
  }

  expect case.stars() == 3
}

fn said(blackouts: Int, is_par_lost: Bool, nudge: Nudge) -> Text {
  wording(Advice { move: :sit(0), blackouts, is_par_lost, nudge })
}

test said {
  1, false, :prop(:sherry) => "You can finish in 1 blackout. Think about the sherry."
  2, false, :prop(:cat)    => "You can finish in 2 blackouts. Think about the cat."
  3, false, :prop(:trifle) => "You can finish in 3 blackouts. Think about the trifle."
  4, false, :chair         => "You can finish in 4 blackouts. Think about your own chair."
  2, false, :nothing       => "You can finish in 2 blackouts. Have you thought of doing nothing?"
}

test "doing nothing means staying in the present chair" {
  // In case 8 the detective starts in chair 2, and has now taken chair 1.
  expect hint_for(Inquiry.resume(stories[7], [:sit(0)])) == Hint {
    text: "Par is out of reach unless you undo, but you can finish in 4 blackouts."
      + " Have you thought of doing nothing?",
    move: Move.sit(0),
  }
}

test "a hint says so when there's no short way left" {
  case = Inquiry.resume(stories[9], [:place(:trifle, 6)])
  expect hint_for(case) == Hint {
    text: "From here it would take more than 4 blackouts. Undo, or start over.",
    move: none,
  }
}

test "a hint nudges first, and only plans the move when asked again" with test_tabs {
  tab = open_game("/?case=2")
  tab.click("Hint")
  expect tab.texts(css(".hint")) == ["You can finish in 1 blackout. Think about the sherry."]
  expect drawn_place(tab, "sherry") == 8

  // An object that's in the hand is put back first.
  tab.click("The cat, at chair 6")
  tab.click("Show me")
  expect prompt(tab) == "Your plan: Move the sherry to chair 2."
  lights_out(tab)
  expect tab.is_visible("It was the Bishop!")
}

test "a hint is about the room as it is now" with test_tabs {
  tab = open_game("/")
  tab.click("Hint")
  lights_out(tab)
  expect tab.count(css(".hint")) == 0
  tab.click("Hint")
  expect tab.texts(css(".hint")) == [
    "Par is out of reach unless you undo, but you can finish in 1 blackout. Think about your own chair.",
  ]
  tab.click("Start over")
  expect tab.count(css(".hint")) == 0 and tab.texts(css(".tally")) == ["0 blackouts · par 1"]
}
