// A tooltip never keeps a click from what's under it.
import test_tabs { css, role, wait }
import ./helpers { open_game, take_chair }

with test_tabs

test "a jump from one of the notebook's buttons to another opens that replay" {
  set_time_limit(120s)
  tab = open_game("/?case=3")
  tab.resize(1366, 900)
  for chair in [2, 3, 4] { take_chair(tab, chair) }
  for rested_on in [1, 3] {
    tab.hover("Replay blackout {rested_on}")
    wait(1s)
    expect tab.texts(role(:tooltip)) == ["Replay with the lights on"]
    second = tab.bounding_box("Replay blackout 2")
    tab.point_at("Replay blackout 2", second.width / 2.0, second.height / 2.0)
    tab.pointer_down()
    tab.pointer_up()
    expect tab.has_text(css(".desk .caption"), "Blackout 2, with the lights on")
    tab.click("Close")
  }
}
