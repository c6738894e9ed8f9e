import test_tabs { css, open_tab }
import ./helpers/playing

with test_tabs

test "turning the sound off is remembered, and the game plays on in silence" {
  tab = open_tab("/")
  expect tab.attribute("Sound", "aria-pressed") == "true"
  tab.click("Sound")
  tab.reload()
  expect tab.attribute("Sound", "aria-pressed") == "false"
  playing.lights_out(tab)
  expect tab.texts(css(".tally")) == ["1 blackout · par 1"]
}

test "a case can be played to its last chord with the sound on" {
  tab = open_tab("/")
  playing.take_chair(tab, 1)
  expect tab.is_visible("It was the Nephew!")
}
