// A tooltip never keeps a click from what's under it.
import test_tabs { css, role, wait }
import ./helpers/case_3 { put_case_3_at }
import ./helpers/playing { open_game, take_chair }

with test_tabs

test "a jump from one of the notebook's buttons to another opens that replay" {
  set_time_limit(120s)
  tab = open_game("/?case=3")
  tab.resize(1366, 900)
  for chair in [2, 3, 4] { take_chair(tab, chair) }
  for rested_on in [1, 3] {
    tab.hover("Replay blackout {rested_on}")
    wait(1s)
    expect tab.texts(role(:tooltip)) == ["Replay with the lights on"]
    second = tab.bounding_box("Replay blackout 2")
    tab.point_at("Replay blackout 2", second.width / 2.0, second.height / 2.0)
    tab.pointer_down()
    tab.pointer_up()
    expect tab.has_text(css(".desk .caption"), "Blackout 2, with the lights on")
    tab.click("Close")
  }
}

// It counts the tooltips, so any that's added later has to be tried too.
test "the pointer goes through every tooltip, to the page under it" {
  set_time_limit(120s)
  (width, height) = each((1366, 900), (844, 390), (390, 700))
  tab = open_game("/?case=3")
  tab.resize(width, height)
  put_case_3_at(tab, :playing)
  owners = ["Sound", "Replay blackout 1", "Replay blackout 2", "Replay blackout 3"]
  expect tab.count(css("[data-tip]")) == owners.size
  for owner in owners {
    // A scroll hides a tooltip, so the button is brought into view before the pointer comes to it.
    tab.hover(owner)
    tab.hover(css(":has(> [aria-label='{owner}']) > :first-child"))
    tab.hover(owner)
    wait(1s)
    (tip, under) = (tab.bounding_box(role(:tooltip)), tab.bounding_box(css("main")))

    // This step fails if anything else is at that point. The last row's tooltip may hang below the
    // page, where there's nothing to cover.
    (x, y) = (tip.x + tip.width / 2.0 - under.x, tip.y + tip.height / 2.0 - under.y)
    if y < under.height { tab.point_at(css("main"), x, y) }
  }
}
