import test_tabs { BrowserTab, css, wait }

import ./helpers { open_game, release_birds, start_race }
import ./rules/fixtures { open_code, open_course }

with test_tabs

fn is_within(tab: BrowserTab, target: Str, height: Int) -> Bool {
  tab.bounding_boxes(target).all(box => 0.0 <= box.y and box.y + box.height <= F64(height))
}

fn expect_race_in_view(tab: BrowserTab, height: Int) {
  for target in [css(".stage"), css(".totals div"), "Whistle", "Pause"] {
    expect is_within(tab, target, height)
  }
}

test "on a phone, a race shows its map, counts, Whistle and Pause, however it was reached" {
  set_time_limit(180s)
  (width, height) =
    each((320, 568), (375, 553), (360, 640), (390, 664), (390, 740), (568, 320), (844, 340))
  tab = open_game(address: "/?course={"W".repeat(24)}&layout={open_code}")
  tab.resize(width, height)

  // Reaching these buttons scrolls the page, or the panel if the phone is held sideways.
  tab.hover(css(".courses strong", text: "Falcon Moor"))
  release_birds(tab)
  expect_race_in_view(tab, height)
  wait(400ms)
  expect_race_in_view(tab, height)
  tab.click("End")
  tab.hover("Make a course")
  tab.press("r")
  expect_race_in_view(tab, height)
}

test "a phone's map keeps its size, and the advice and the daylight show where there's room" {
  set_time_limit(120s)
  (width, height, map_height) = each((375, 553, 365), (390, 664, 438), (390, 800, 528))
  tab = start_race(course: open_course())
  tab.resize(width, height)
  stage = tab.bounding_box(css(".stage"))
  expect (stage.width.round(), stage.height.round()) == (F64(width), F64(map_height))
  expect is_within(tab, css(".daylight, .advice"), height)
}
