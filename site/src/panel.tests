import test_tabs { BrowserTab, css, wait }

import ./helpers {
  Screen, aim_at, countdown, name_of, open_game, phone, records_shown, release_birds,
  scatter_in_open, start_race, stragglers, totals, turn_hard,
}
import ./rules/fixtures { open_code, open_course, open_race_at, past_poppy }
import ./rules/plane { direction, point }
import ./viewport { Viewport }

with test_tabs

test "without a whistle, the stragglers go on circling" {
  set_time_limit(120s)
  tab = scatter_in_open()
  wait(1s)
  expect stragglers(tab) == 127 and totals(tab) == [200, 0, 0]
  expect tab.has_text(css(".advice"), "Whistle")
  wait(6s)
  expect stragglers(tab) == 100 and totals(tab) == [200, 0, 0] and tab.is_enabled("Whistle")
}

test "W just after a hard turn brings every straggler back" {
  set_time_limit(120s)
  tab = scatter_in_open()
  wait(1s)
  tab.press("w")
  expect stragglers(tab) == 127 and tab.is_disabled("Whistle")
  wait(4s)
  expect stragglers(tab) == 0 and totals(tab) == [200, 0, 0]
}

test "the button whistles too, and leaves the stragglers that are out of earshot" {
  set_time_limit(120s)
  tab = scatter_in_open()
  wait(3s)
  expect stragglers(tab) == 101
  tab.click("Whistle")
  wait(4s)
  expect tab.texts(css(".advice")) == ["13 stragglers are circling. Fly close to gather them."]
}

test "a whistle that no bird hears is spent, and a fresh race has a fresh one" {
  set_time_limit(120s)
  tab = start_race(course: open_course(), flown: 1s)

  // The keys have to steer still, though the button that had the focus is disabled.
  tab.click("Whistle")
  expect tab.is_disabled("Whistle")
  wait(4s)
  turn_hard(tab)
  wait(1s)
  tab.press("w")
  wait(6s)
  expect stragglers(tab) == 100

  tab.press("r")
  expect tab.is_enabled("Whistle")
  wait(2s)
  tab.press("w")
  expect tab.is_disabled("Whistle")
}

fn resume(tab: BrowserTab) {
  tab.press("p")
  while tab.count(css(".banner")) > 0 { wait(100ms) }
}

test "a countdown or a pause spends no whistle, and a pause takes no time from the answer" {
  set_time_limit(120s)
  tab = start_race(course: open_course())
  tab.press("w")
  tab.tap("Whistle")
  wait(countdown + 5s)
  turn_hard(tab)
  tab.press("p")
  tab.press("w")
  tab.click("Whistle")
  resume(tab)
  wait(1s)
  expect stragglers(tab) == 127 and tab.is_enabled("Whistle")

  tab.press("w")
  tab.set_frame_rate(10)
  wait(500ms)
  tab.press("p")
  expect stragglers(tab) == 71
  wait(10s)
  expect stragglers(tab) == 71
  resume(tab)
  wait(3500ms)
  expect stragglers(tab) == 0 and tab.is_visible("78 s to dusk")
}

test "on a phone, a second finger whistles while the first goes on steering" {
  set_time_limit(120s)
  tab = start_race(course: open_course(), screen: Screen { ..phone, pixel_ratio: 2.0 }, flown: 2s)
  (stage, button) = (tab.bounding_box(css(".stage")), tab.bounding_box("Whistle"))
  expect stage.y == 0.0 and stage.height <= button.y and button.y + button.height <= 800.0
  expect button.y == tab.bounding_box("Pause").y

  viewport = Viewport { width: stage.width, height: stage.height }
  target = point(600.0, 300.0)
  tab.finger_down(css(".canvases"), viewport.to_screen(target).x, viewport.to_screen(target).y)
  tab.finger_down("Whistle", 20.0, 20.0, finger: 2)

  // A finger that slips mustn't set the browser scrolling or zooming, which would cancel the first.
  tab.finger_move(css(".racing"), 20.0, -30.0, finger: 2)
  tab.finger_up(finger: 2)
  expect tab.is_disabled("Whistle")

  wait(2s)
  var leader = open_race_at(2).leader
  for _ in 0..60 { leader.step(:toward(target)) }
  pixel = viewport.to_screen(leader.position + direction(leader.heading).perpendicular() * 4.0)
  expect leader.position.y < 470.0
  expect name_of(tab.color_at(css("#sky"), pixel.x, pixel.y)) == "#ffffff"
}

test "the advice that mentions the whistle doesn't push its button away" {
  set_time_limit(120s)
  (width, height) = each((1260, 520), (390, 800))
  tab = start_race(course: open_course())
  tab.resize(width, height)
  before = tab.bounding_box("Whistle")
  wait(countdown + 5s)
  turn_hard(tab)
  expect stragglers(tab) > 99 and tab.bounding_box("Whistle") == before
}

test "a race with a whistle sets a record" {
  set_time_limit(120s)
  tab = start_race(flown: 200ms)
  tab.press("w")
  aim_at(tab, past_poppy)
  wait(9s)
  expect tab.is_disabled("Whistle")
  tab.click("End")
  tab.reload()
  expect records_shown(tab) == ["Your best: 34 home in 9.2 s"]
}

fn is_within(tab: BrowserTab, target: Str, height: Int) -> Bool {
  tab.bounding_boxes(target).all(box => 0.0 <= box.y and box.y + box.height <= F64(height))
}

fn expect_race_in_view(tab: BrowserTab, height: Int) {
  for target in [css(".stage"), css(".totals div"), "Whistle", "Pause"] {
    expect is_within(tab, target, height)
  }
}

test "on a short phone, a race shows its map, counts, Whistle and Pause, however it was reached" {
  set_time_limit(180s)
  (width, height) = each((320, 568), (375, 553), (360, 640), (390, 664), (568, 320), (844, 340))
  tab = open_game(address: "/?course={"W".repeat(24)}&layout={open_code}")
  tab.resize(width, height)

  // Reaching these buttons scrolls the page, or the panel if the phone is held sideways.
  release_birds(tab)
  expect_race_in_view(tab, height)
  tab.click("End")
  tab.hover("Make a course")
  tab.press("r")
  expect_race_in_view(tab, height)
}

test "a phone's map keeps its size, and the advice and the daylight show where there's room" {
  set_time_limit(120s)
  (width, height, map_height) = each((375, 553, 365), (390, 664, 438), (390, 800, 528))
  tab = start_race(course: open_course())
  tab.resize(width, height)
  stage = tab.bounding_box(css(".stage"))
  expect (stage.width.round(), stage.height.round()) == (F64(width), F64(map_height))
  expect is_within(tab, css(".daylight, .advice"), height)
}
