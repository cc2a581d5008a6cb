// The race that the pilot flies on the first screen.
import test_tabs { wait }

import ./helpers {
  choose_course, color_on, open_game, poppys_first_seat, release_birds, store_course, whiteness_on,
}
import ./rules/course { Course }
import ./rules/fixtures { design_of, piloted_race, tight_valley_code }
import ./rules/loft { Loft }
import ./rules/race { Race }

with test_tabs

test "the first screen shows a flock being led home" {
  set_time_limit(120s)
  tab = open_game()

  expect poppys_first_seat(tab) == ""
  wait(10s)
  expect poppys_first_seat(tab) == "#e5433d"
}

test "the demonstration starts over when it's done, and sets no record" {
  set_time_limit(300s)
  tab = open_game()
  wait(Duration.from_ms(piloted_race(:valley).steps * 1000 / 30) - 1s)

  expect poppys_first_seat(tab) == "#e5433d"
  wait(2s)
  expect poppys_first_seat(tab) == ""
  expect tab.is_visible("Release the birds") and tab.stored(:local, "records") is none
}

test "the demonstration flies a player's course" {
  set_time_limit(120s)
  tab = open_game()
  store_course(tab, 1, "Home Run", tight_valley_code)
  choose_course(tab, "Home Run")

  // Each loft's first seat is taken, a moment before the demonstration starts over.
  course = Course.made(design_of("Home Run", tight_valley_code))
  wait(Duration.from_ms(piloted_race(course).steps * 1000 / 30) - 400ms)
  for loft in Loft.all {
    place = course.layout().place_of(loft)
    expect color_on(tab, "#sky", place.x - 57.0, place.y + 35.0) == loft.color
  }
}

test "with reduced motion, nothing flies until the player starts" {
  set_time_limit(120s)
  tab = open_game()
  tab.set_reduced_motion(true)
  tab.reload()
  wait(8s)
  expect poppys_first_seat(tab) == ""
  release_birds(tab, flown: 8200ms)
  expect poppys_first_seat(tab) == "#e5433d"
}

test "with reduced motion, the first screen is still, whichever way the player comes to it" {
  set_time_limit(120s)
  route = each(
    "wait",
    "Release the birds,End",
    "Release the birds,Pause,End",
    "Release the birds,Restart,Pause,Resume,End",
    "Release the birds,wait,wait,End,Courses",
    "Release the birds,wait,wait,End,Fly it again,End",
  )
  tab = open_game()
  tab.set_reduced_motion(true)
  choose_course(tab, "The Long Valley")
  for step in route.split(',') {
    if step != "wait" { tab.click(step) }
    wait(1s)
  }

  wait(10s)
  start = Race(:valley).leader.position
  expect tab.is_visible("Release the birds") and whiteness_on(tab, "#sky", start.x, start.y) >= 250
  expect poppys_first_seat(tab) == ""
}
