import test_tabs { css, wait }

import ./helpers {
  choose_course, chosen_course, color_on, open_game, records_shown, release_birds, start_race,
  totals,
}
import ./rules/course { the_four }

with test_tabs

test "choosing a course repaints the map, and that's the course that's raced" {
  tab = open_game()
  choose_course(tab, "The Village")
  expect chosen_course(tab) == ["The Village"]
  release_birds(tab)
  wait(400ms)
  expect tab.texts(css("h2")) == ["The Village"]
  expect color_on(tab, "#land", 494.0, 350.0) == "#e5433d"
  expect color_on(tab, "#land", 474.0, 830.0) != "#e5433d"
}

test "the falcon is drawn over the moor, and nowhere else" {
  course = each(Course.moor, Course.corners)
  tab = start_race(course: course)
  wait(400ms)
  expect color_on(tab, "#sky", 897.0, 679.0) == (if course == :moor { "#4a3222" } else { "" })
}

test "restarting, flying again and going back to the list all keep the course" {
  tab = start_race(course: :corners)
  tab.click("Restart")
  for next in ["Fly it again", "Courses"] {
    wait(3s)
    expect tab.texts(css("h2")) == ["Four Corners"]
    tab.click("End")
    wait(1s)
    tab.click(next)
  }

  expect chosen_course(tab) == ["Four Corners"]
}

test "a player who releases the birds and touches nothing gets no rosette" {
  set_time_limit(600s)
  tab = start_race(course: each(the_four), flown: 91200ms)
  expect totals(tab)[1] < 150
  expect tab.is_visible("Empty perches tonight") and tab.count(css(".rosette")) == 0
  tab.click("Courses")
  expect records_shown(tab).size == 1 and tab.count(css(".rosette")) == 0
}
