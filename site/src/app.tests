import test_tabs { BrowserTab, css }
import ./helpers/playing { lights_out, move_prop, open_case, open_game, take_chair }
import ./helpers/reading { drawn_chair, drawn_place, drawn_seating, heading, prompt, suspects }

with test_tabs

test "the example in README.md plays as shown" {
  tab = open_game("/")
  open_case(tab, 3)
  expect heading(tab) == "3. The Cat Came Back"
  expect tab.texts(css(".habit"))[..2]
    == ["The Duchess edges toward the cat", "The Bishop avoids you"]
  expect tab.texts(css(".chairs"))[..2] == ["1 → 3", "8 → 5"]
  take_chair(tab, 1)
  expect prompt(tab).starts_with("3 of 6 in place.")
  move_prop(tab, "cat", 3)
  lights_out(tab)
  expect tab.is_visible("It was the Professor!")
  tab.click("Replay")
  expect tab.is_visible("Blackout 2, with the lights on")
}

test "the picture shows where everyone is, and the plates show where they belong" {
  tab = open_game("/")
  expect drawn_seating(tab) == [7, 8, 4, 1, 3, 6]
  expect drawn_chair(tab, "detective") == 2
  expect (drawn_place(tab, "sherry"), drawn_place(tab, "cat"), drawn_place(tab, "trifle"))
    == (7, 8, 3)
  plates = suspects.flat_map(name => tab.texts(css(".plate[data-owner={name}] .chair-number")))
  expect plates == ["5", "7", "6", "8", "2", "3"]
}

test "each suspect is thinking of what their habit is about, struck through if they avoid it" {
  tab = open_game("/?case=5")
  thoughts = suspects.map(name => {
    about = tab.attribute(css("[data-person={name}] [data-about]"), "data-about") else "nothing"
    if tab.count(css("[data-person={name}] .ban")) == 1 { "no {about}" } else { about }
  })

  expect thoughts == ["no colonel", "trifle", "sherry", "cat", "you", "actress"]
}

test "a suspect has the same portrait at the table, on their plate and in the list" {
  tab = open_game("/")
  for rank, color in ["#8a4fb8", "#d9a521", "#cc3d33", "#1f9483", "#ec6fa3", "#3f7fd6"] {
    name = suspects[rank]
    for place in [
      "[data-person={name}] .figure > g",
      "[data-owner={name}] [clip-path] > g > g",
      ".suspect:nth-child({rank + 1}) .face > g",
    ] {
      expect tab.count(css("{place} > [fill='{color}']:first-child")) == 1
    }
  }
}

// The chair that each suspect's row says they're in, or belong in.
fn listed_chairs(tab: BrowserTab, belonging: Bool) -> List<Int> {
  tab.texts(css(".chairs")).map(text => {
    (now, then) = text.cut_text(" → ")
    (if belonging { then else now } else { now }).to_int() else panic("that isn't a chair")
  })
}

test "each written case, and a cold one, plays through to a thief in the jewel case's chair" {
  set_time_limit(120s)
  tab = open_game("/")
  for number in 1..=11 {
    goal = listed_chairs(tab, true)
    while tab.count(css(".verdict")) == 0 {
      for button in ["Hint", "Show me"] { tab.click(button) }
      lights_out(tab)
      expect Set.of(listed_chairs(tab, false)).size == 6
    }

    expect listed_chairs(tab, false) == goal and tab.count(css(".score .earned")) == 3
    names = tab.texts(css(".habit b")).map(name => "It was the {name.cut(' ').1 else ""}!")
    thief = names.find(tab.texts(css(".verdict h3"))[0]) else panic("nobody is named")
    expect tab.has_text(css(".evidence"), "stood at chair {goal[thief]}.")
    tab.click("Next case")
    expect tab.address() == "/?case={number + 1}"
  }
}

test "random clicks and keys never break the page" {
  set_time_limit(120s)
  open_game("/?case={each(1, 13)}").run_random_steps(60)
}
