import test_tabs { BrowserTab, css, wait }

import ./helpers { open_game, records_shown, release_birds, start_race, totals }

with test_tabs

fn clock(tab: BrowserTab) -> List<Text> { tab.texts(css(".daylight span")) }

test "a race starts afresh after a countdown, whatever the demonstration had done" {
  set_time_limit(120s)
  tab = open_game()
  wait(8s)
  release_birds(tab)
  expect tab.texts(css(".banner")) == ["3"] and totals(tab) == [200, 0, 0]
  wait(1400ms)
  expect tab.texts(css(".banner")) == ["1"] and clock(tab) == ["90 s to dusk"]
  wait(3s)
  expect tab.count(css(".banner")) == 0 and clock(tab) == ["88 s to dusk"]
}

test "a pause stops the clock and the birds" {
  set_time_limit(120s)
  tab = start_race(flown: 1600ms)
  tab.click("Pause")
  wait(20s)
  expect tab.is_visible("Paused") and clock(tab) == ["89 s to dusk"] and totals(tab) == [200, 0, 0]
  tab.click("Resume")
  wait(4s)
  expect clock(tab) == ["87 s to dusk"]
}

test "going to another tab pauses the race" {
  tab = start_race(flown: 200ms)
  tab.hide()
  tab.show()
  expect tab.is_visible("Paused")
}

test "a restart puts every bird back in the truck, even from a pause" {
  set_time_limit(120s)
  tab = start_race(flown: 8200ms)
  expect totals(tab)[1] > 0
  tab.click("Pause")
  tab.double_click("Restart")
  expect totals(tab) == [200, 0, 0] and clock(tab) == ["90 s to dusk"] and tab.is_visible("Pause")
}

test "a race runs at the same speed on a fast screen, and slows down on one that stalls" {
  set_time_limit(120s)
  tab = start_race(flown: 200ms)
  (rate, expected) = each((60, "88 s to dusk"), (1, "89 s to dusk"))
  tab.set_frame_rate(rate)
  wait(if rate == 1 { 5s } else { 2400ms })
  expect clock(tab) == [expected]
}

test "ending a race before it has begun goes back to the courses, with no record" {
  tab = start_race()
  tab.click("End")
  expect tab.is_visible("Release the birds") and records_shown(tab).is_empty()
}

test "a race that has been ended can't be paused and resumed" {
  tab = start_race(flown: 200ms)
  tab.click("End")
  tab.press("p")
  tab.hide()
  tab.show()
  tab.press("p")
  wait(3s)
  expect tab.texts(css(".verdict p")) == ["0 home in 0.2 s. 150 more for bronze."]
}
