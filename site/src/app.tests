import test_tabs { css, wait }

import ./helpers {
  choose_course, color_on, open_game, poppys_first_seat, release_birds, whiteness_on,
}
import ./rules/race { Race }

with test_tabs

test "each loft's roof is painted in its color, where the course puts it" {
  tab = open_game()
  expect color_on(tab, "#land", 474.0, 830.0) == "#e5433d"
  expect color_on(tab, "#land", 1014.0, 130.0) == "#2f7fee"
}

test "the page fits a phone" {
  tab = open_game()
  tab.resize(390, 800)
  wait(400ms)
  expect not tab.overflows_horizontally(css("html"))
}

test "the first screen shows a flock being led home" {
  set_time_limit(120s)
  tab = open_game()

  expect poppys_first_seat(tab) == ""
  wait(10s)
  expect poppys_first_seat(tab) == "#e5433d"
}

test "no run of clicks and keys breaks the page" {
  set_time_limit(180s)
  open_game().run_random_steps(40)
}

test "on a phone, a race starts with the whole map and Pause in view" {
  tab = open_game()
  tab.resize(390, 740)
  choose_course(tab, "Falcon Moor")
  release_birds(tab)
  wait(400ms)
  pause = tab.bounding_box("Pause")
  expect tab.bounding_box(css(".stage")).y == 0.0 and pause.y + pause.height <= 740.0
}

test "with reduced motion, nothing flies until the player starts" {
  set_time_limit(120s)
  tab = open_game()
  tab.set_reduced_motion(true)
  tab.reload()
  wait(8s)
  expect poppys_first_seat(tab) == ""
  release_birds(tab, flown: 8200ms)
  expect poppys_first_seat(tab) == "#e5433d"
}

test "with reduced motion, giving up during the countdown sets nothing flying" {
  set_time_limit(120s)
  tab = open_game()
  tab.set_reduced_motion(true)
  tab.reload()
  release_birds(tab)
  wait(1s)
  tab.click("End")
  wait(10s)
  expect poppys_first_seat(tab) == ""
}

test "with reduced motion, the first screen is still, whichever way the player comes to it" {
  set_time_limit(120s)
  route = each(
    "wait",
    "Release the birds,End",
    "Release the birds,Pause,End",
    "Release the birds,Restart,Pause,Resume,End",
    "Release the birds,wait,wait,End,Courses",
    "Release the birds,wait,wait,End,Fly it again,End",
  )
  tab = open_game()
  tab.set_reduced_motion(true)
  choose_course(tab, "The Long Valley")
  for step in route.split(',') {
    if step != "wait" { tab.click(step) }
    wait(1s)
  }

  wait(1s)
  start = Race(:valley).leader.position
  expect tab.is_visible("Release the birds") and whiteness_on(tab, "#sky", start.x, start.y) >= 250
}
