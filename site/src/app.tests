import test_tabs { css, wait }

import ./helpers { choose_course, color_on, open_game, whiteness_on }
import ./rules/race { Race }

with test_tabs

test "each loft's roof is painted in its color, where the course puts it" {
  tab = open_game()
  expect color_on(tab, "#land", 474.0, 830.0) == "#e5433d"
  expect color_on(tab, "#land", 1014.0, 130.0) == "#2f7fee"
}

test "the page fits a phone" {
  tab = open_game()
  tab.resize(390, 800)
  wait(400ms)
  expect not tab.overflows_horizontally(css("html"))
}

test "the first screen shows a flock being led home" {
  set_time_limit(120s)
  tab = open_game()

  // This is the first seat on Poppy's perches.
  expect color_on(tab, "#sky", 423.0, 885.0) == ""
  wait(10s)
  expect color_on(tab, "#sky", 423.0, 885.0) == "#e5433d"
}

test "no run of clicks and keys breaks the page" {
  set_time_limit(180s)
  open_game().run_random_steps(40)
}

test "on a phone, a race starts with the whole map and Pause in view" {
  tab = open_game()
  tab.resize(390, 740)
  tab.click(css(".courses strong", text: "Falcon Moor"))
  tab.click("Release the birds")
  wait(400ms)
  pause = tab.bounding_box("Pause")
  expect tab.bounding_box(css(".stage")).y == 0.0 and pause.y + pause.height <= 740.0
}

test "with reduced motion, nothing flies until the player starts" {
  set_time_limit(120s)
  tab = open_game()
  tab.set_reduced_motion(true)
  tab.reload()
  wait(8s)
  expect color_on(tab, "#sky", 423.0, 885.0) == ""
  tab.click("Release the birds")
  wait(10s)
  expect color_on(tab, "#sky", 423.0, 885.0) == "#e5433d"
}

test "with reduced motion, giving up during the countdown sets nothing flying" {
  set_time_limit(120s)
  tab = open_game()
  tab.set_reduced_motion(true)
  tab.reload()
  tab.click("Release the birds")
  wait(1s)
  tab.click("End")
  wait(10s)
  expect color_on(tab, "#sky", 423.0, 885.0) == ""
}

test "with reduced motion, the first screen is still, whichever way the player comes to it" {
  set_time_limit(120s)
  route = each(
    "wait",
    "Release the birds,End",
    "Release the birds,Pause,End",
    "Release the birds,Restart,Pause,Resume,End",
    "Release the birds,wait,wait,End,Courses",
    "Release the birds,wait,wait,End,Fly it again,End",
  )
  tab = open_game()
  tab.set_reduced_motion(true)
  choose_course(tab, :valley)
  for step in route.split(',') {
    if step != "wait" { tab.click(step) }
    wait(1s)
  }

  wait(1s)
  start = Race(:valley).leader.position
  expect tab.is_visible("Release the birds") and whiteness_on(tab, "#sky", start.x, start.y) >= 250
}
