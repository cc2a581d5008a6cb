import test_tabs { BrowserTab, css, wait }

import ./helpers { aim_at, color_on, open_game, start_race, totals }
import ./rules/plane { point }
import ./rules/race { Race }

with test_tabs

const calm_dot = "#2b2a3d"
const red_dot = "#c81e1e"

// The leader is still during a countdown, so the dots ahead of it show how it's being steered.
fn counting_down() -> BrowserTab {
  tab = open_game()
  tab.resize(1260, 520, pixel_ratio: 2.0)
  tab.click("Release the birds")
  tab
}

// The color at the place where this steering puts the last dot.
fn last_dot(tab: BrowserTab, expected: Steering) -> Text {
  wait(200ms)
  place = Race(:valley).leader.path_ahead(expected, 75)[74].position
  color_on(tab, "#sky", place.x, place.y)
}

test "an arrow key makes a gentle turn until it's let go, and Down makes it a hard one" {
  tab = counting_down()
  expect last_dot(tab, :bank(-0.3)) == ""
  tab.key_down("left")
  expect last_dot(tab, :bank(-0.3)) == calm_dot
  tab.key_down("down")
  expect last_dot(tab, :bank(-1.0)) == red_dot
  tab.key_up("left")
  expect last_dot(tab, :straight) == calm_dot
}

test "the arrows and A, D and S all steer, and left and right together cancel out" {
  set_time_limit(120s)
  (left, right, tighten) = each(("left", "right", "down"), ("a", "d", "s"))
  tab = counting_down()
  tab.key_down(right)
  expect last_dot(tab, :bank(0.3)) == calm_dot
  tab.key_down(tighten)
  expect last_dot(tab, :bank(1.0)) == red_dot
  tab.key_down(left)
  expect last_dot(tab, :straight) == calm_dot
  tab.key_up(right)
  expect last_dot(tab, :bank(-1.0)) == red_dot
}

test "the browser's own shortcuts don't steer" {
  tab = counting_down()
  tab.key_down("ctrl")
  tab.key_down("a")
  expect last_dot(tab, :straight) == calm_dot
}

test "a pointer that stays where it was still steers after a pause" {
  tab = counting_down()
  aim_at(tab, 700.0, 400.0)
  tab.press("p")
  tab.press("p")
  expect last_dot(tab, :toward(point(700.0, 400.0))) == calm_dot
}

test "a key that's held through a pause still steers" {
  tab = counting_down()
  tab.key_down("left")
  tab.press("p")
  tab.press("p")
  expect last_dot(tab, :bank(-0.3)) == calm_dot
}

test "a player can change thumbs, by putting one down before lifting the other" {
  tab = counting_down()
  tab.finger_down(css(".canvases"), 460.0, 500.0, finger: 1)
  tab.finger_down(css(".canvases"), 460.0, 210.0, finger: 2)
  tab.finger_up(finger: 1)
  expect last_dot(tab, :toward(point(700.0, 400.0))) == calm_dot
}

test "a finger that's interrupted stops steering" {
  tab = counting_down()
  tab.finger_down(css(".canvases"), 460.0, 210.0)
  tab.cancel_touch()
  expect last_dot(tab, :straight) == calm_dot
}

test "the keys take over from a pointer that's been left on the map" {
  tab = counting_down()
  aim_at(tab, 700.0, 400.0)
  expect last_dot(tab, :toward(point(700.0, 400.0))) == calm_dot
  tab.key_down("d")
  expect last_dot(tab, :bank(0.3)) == calm_dot
  tab.key_up("d")
  expect last_dot(tab, :straight) == calm_dot
}

test "a finger steers until it lifts" {
  tab = counting_down()
  tab.finger_down(css(".canvases"), 460.0, 210.0)
  expect last_dot(tab, :toward(point(700.0, 400.0))) == calm_dot
  tab.finger_up()
  expect last_dot(tab, :straight) == calm_dot
}

test "a key that was held when the player went away isn't stuck" {
  tab = counting_down()
  tab.key_down("left")
  tab.hide()
  tab.show()
  tab.click("Resume")
  expect last_dot(tab, :straight) == calm_dot
}

test "passing straight over a loft sheds its own birds, and no others" {
  set_time_limit(120s)
  tab = start_race()
  aim_at(tab, 1300.0, 950.0)
  wait(9s)
  expect totals(tab) == [166, 34, 0]
}

test "a hard turn over a loft sends strangers down" {
  set_time_limit(120s)
  tab = start_race()
  wait(2600ms)
  aim_at(tab, 100.0, 990.0)
  wait(8s)
  expect totals(tab)[2] >= 20 and totals(tab).sum() == 200
}
