import test_tabs { css }
import ./helpers { drawn_place, lights_out, prompt, open_game }
import ./stories { stories }

test "following the hints solves each case in par" {
  var case = Inquiry(stories[each(0..stories.size)])
  for _ in 0..case.mystery.par {
    move = hint_for(case).move else panic("there's a way")
    expect case.play(move)
  }

  expect case.stars() == 3
}

test "a hint says so when there's no short way left" {
  case = Inquiry.resume(stories[9], [:place(:trifle, 6)])
  expect hint_for(case) == Hint {
    text: "From here it would take more than 4 blackouts. Undo, or start over.",
    move: none,
  }
}

test "a hint nudges first, and only plans the move when asked again" with test_tabs {
  tab = open_game("/?case=2")
  tab.click("Hint")
  expect tab.texts(css(".hint")) == ["You can finish in 1 blackout. Think about the sherry."]
  expect drawn_place(tab, "sherry") == 8

  // An object that's in the hand is put back first.
  tab.click("The cat, at chair 6")
  tab.click("Show me")
  expect prompt(tab) == "Your plan: Move the sherry to chair 2."
  lights_out(tab)
  expect tab.is_visible("It was the Bishop!")
}

test "a hint is about the room as it is now" with test_tabs {
  tab = open_game("/")
  tab.click("Hint")
  lights_out(tab)
  expect tab.count(css(".hint")) == 0
  tab.click("Hint")
  expect tab.texts(css(".hint")) == [
    "Par is out of reach unless you undo, but you can finish in 1 blackout. Think about your own chair.",
  ]
  tab.click("Start over")
  expect tab.count(css(".hint")) == 0 and tab.texts(css(".tally")) == ["0 blackouts · par 1"]
}
