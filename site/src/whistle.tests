// The whistle, as a player meets it. Its note is in sound.tests, and fingers are in touch.tests.
import test_tabs { BrowserTab, css, wait }

import ./helpers {
  aim_at, color_on, countdown, open_game, open_game_on, pixel_on, records_shown, release_birds,
  scatter_in_open, start_race, stragglers, totals, turn_hard,
}
import ./rules/fixtures { open_course, past_poppy }
import ./rules/plane { Point, point }

with test_tabs

test "without a whistle, the stragglers go on circling" {
  set_time_limit(120s)
  tab = scatter_in_open()
  wait(1s)
  expect stragglers(tab) == 127 and totals(tab) == [200, 0, 0]
  expect tab.has_text(css(".advice"), "Whistle")
  wait(6s)
  expect stragglers(tab) == 100 and totals(tab) == [200, 0, 0] and tab.is_enabled("Whistle")
}

test "W just after a hard turn brings every straggler back" {
  set_time_limit(120s)
  tab = scatter_in_open()
  wait(1s)
  tab.press("w")
  expect stragglers(tab) == 127 and tab.is_disabled("Whistle")
  wait(4s)
  expect stragglers(tab) == 0 and totals(tab) == [200, 0, 0]
}

test "the button whistles too, and leaves the stragglers that are out of earshot" {
  set_time_limit(120s)
  tab = scatter_in_open()
  wait(3s)
  expect stragglers(tab) == 101
  tab.click("Whistle")
  wait(4s)
  expect tab.texts(css(".advice")) == ["13 stragglers are circling. Fly close to gather them."]
}

test "a whistle that no bird hears is spent, and a fresh race has a fresh one" {
  set_time_limit(120s)
  tab = start_race(course: open_course(), flown: 1s)

  // The keys have to steer still, though the button that had the focus is disabled.
  tab.click("Whistle")
  expect tab.is_disabled("Whistle")
  wait(4s)
  turn_hard(tab)
  wait(1s)
  tab.press("w")
  wait(6s)
  expect stragglers(tab) == 100

  tab.press("r")
  expect tab.is_enabled("Whistle")
  wait(2s)
  tab.press("w")
  expect tab.is_disabled("Whistle")
}

fn resume(tab: BrowserTab) {
  tab.press("p")
  while tab.count(css(".banner")) > 0 { wait(100ms) }
}

test "a countdown or a pause spends no whistle, and a pause takes no time from the answer" {
  set_time_limit(120s)
  tab = start_race(course: open_course())
  tab.press("w")
  tab.tap("Whistle")
  wait(countdown + 5s)
  turn_hard(tab)
  tab.press("p")
  tab.press("w")
  tab.click("Whistle")
  resume(tab)
  wait(1s)
  expect stragglers(tab) == 127 and tab.is_enabled("Whistle")

  tab.press("w")
  tab.set_frame_rate(10)
  wait(500ms)
  tab.press("p")
  expect stragglers(tab) == 71
  wait(10s)
  expect stragglers(tab) == 71
  resume(tab)
  wait(3500ms)
  expect stragglers(tab) == 0 and tab.is_visible("78 s to dusk")
}

test "W does nothing in the demonstration, on the final map or in the maker" {
  set_time_limit(120s)
  tab = open_game()
  tab.press("w")
  expect tab.is_visible("Release the birds")
  release_birds(tab, flown: 200ms)
  expect tab.is_enabled("Whistle")
  tab.click("End")
  final_map = tab.screen()
  tab.press("w")
  expect tab.screen() == final_map

  tab.click("Courses")
  tab.click("Make a course")
  maker = tab.screen()
  tab.press("w")
  expect tab.screen() == maker
  tab.type("Name", "Swallo")
  tab.press_in("Name", "w")
  expect tab.value("Name") == "Swallow"
}

// How opaque the sky is to the north, east and south of a place, this far from it.
fn opacities_round(tab: BrowserTab, center: Point, radius: F64) -> List<Int> {
  [point(0.0, -radius), point(radius, 0.0), point(0.0, radius)].map(
    offset => pixel_on(tab, "#sky", center.x + offset.x, center.y + offset.y).a
  )
}

test "the whistle's reach shows round the place where it was blown, and fades within a second" {
  set_time_limit(120s)
  place = point(595.0, 402.0)
  tab = scatter_in_open()
  wait(1s)
  expect opacities_round(tab, place, 300.0) == [0, 0, 0]
  tab.press("w")
  wait(200ms)
  expect opacities_round(tab, place, 300.0).all(opacity => opacity > 150)
  for radius in [292.0, 308.0] { expect opacities_round(tab, place, radius) == [0, 0, 0] }
  wait(400ms)
  expect opacities_round(tab, place, 300.0).all(opacity => 40 < opacity < 150)
  wait(400ms)
  expect opacities_round(tab, place, 300.0) == [0, 0, 0]
}

test "W shows no ring in the demonstration, a countdown or a pause" {
  set_time_limit(120s)
  phase = each("demonstration", "countdown", "pause", "flight")
  tab = open_game_on(open_course())
  if phase != "demonstration" { release_birds(tab) }
  if phase is "pause" | "flight" { wait(2s) }
  if phase == "pause" { tab.press("p") }
  tab.press("w")
  wait(200ms)

  // The leader sets off from (250, 500), and this line is beyond the dots ahead of it.
  line = List.filled_by(30, i => color_on(tab, "#sky", 520.0 + 3.0 * F64(i), 500.0))
  expect line.any(color => color != "") == (phase == "flight")
}

test "a race with a whistle sets a record" {
  set_time_limit(120s)
  tab = start_race(flown: 200ms)
  tab.press("w")
  aim_at(tab, past_poppy)
  wait(9s)
  expect tab.is_disabled("Whistle")
  tab.click("End")
  tab.reload()
  expect records_shown(tab) == ["Your best: 34 home in 9.2 s"]
}
