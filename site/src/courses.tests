import test_tabs { css, wait }

import ./helpers { choose_course, color_on, open_game, totals }
import ./rules/course { the_four }

with test_tabs

test "choosing a course repaints the map, and that's the course that's raced" {
  tab = open_game()
  tab.click(css(".courses strong", text: "The Village"))
  expect tab.texts(css(".courses [aria-pressed=true] strong")) == ["The Village"]
  tab.click("Release the birds")
  wait(400ms)
  expect tab.texts(css("h2")) == ["The Village"]
  expect color_on(tab, "#land", 494.0, 350.0) == "#e5433d"
  expect color_on(tab, "#land", 474.0, 830.0) != "#e5433d"
}

test "the falcon is drawn over the moor, and nowhere else" {
  tab = open_game()
  title = each("Falcon Moor", "Four Corners")
  tab.click(css(".courses strong", text: title))
  tab.click("Release the birds")
  wait(400ms)
  expect color_on(tab, "#sky", 897.0, 679.0)
    == (if title == "Falcon Moor" { "#4a3222" } else { "" })
}

test "restarting, flying again and going back to the list all keep the course" {
  tab = open_game()
  choose_course(tab, :corners)
  tab.click("Release the birds")
  tab.click("Restart")
  for next in ["Fly it again", "Courses"] {
    wait(3s)
    expect tab.texts(css("h2")) == ["Four Corners"]
    tab.click("End")
    wait(1s)
    tab.click(next)
  }

  expect tab.texts(css(".courses [aria-pressed=true] strong")) == ["Four Corners"]
}

test "a player who releases the birds and touches nothing gets no rosette" {
  set_time_limit(600s)
  tab = open_game()
  choose_course(tab, each(the_four))
  tab.click("Release the birds")
  wait(93s)
  expect totals(tab)[1] < 150
  expect tab.is_visible("Empty perches tonight") and tab.count(css(".rosette")) == 0
  tab.click("Courses")
  expect tab.count(css(".record")) == 1 and tab.count(css(".rosette")) == 0
}
