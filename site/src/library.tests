import test_tabs { css, wait }

import ./helpers { chosen_course, color_on, open_game, own_courses, store_course }
import ./rules/design { awkward_codes, design_of, pims_code }
import ./rules/loft { Loft }
import ./rules/pilot { fly_whole_race }

with test_tabs

test "saved courses are listed after the four, oldest first, and one that's damaged is dropped" {
  tab = open_game()
  records =
    `{"best":{"valley":{"home":190,"steps":60},"` + pims_code + `":{"home":200,"steps":90}}}`
  tab.store(:local, "records", records)
  store_course(tab, 10, "Newer", pims_code)
  store_course(tab, 9, "Older", awkward_codes[0])
  expect own_courses(tab) == ["Older", "Newer"]

  tab.store(:local, "course/9", each("", `{"number":9,"name":"Old`, "null"))
  tab.reload()
  expect own_courses(tab) == ["Newer"] and tab.stored(:local, "records") == records
  expect tab.texts(css(".record"))
    == ["Your best: 190 home in 2.0 s", "Your best: 200 home in 3.0 s"]
}

test "a saved course that breaks a limit isn't listed" {
  tab = open_game()
  store_course(tab, 1, "Too tight", pims_code.replace("720.850", "710.850"))
  store_course(tab, 2, "Just right", pims_code)
  expect own_courses(tab) == ["Just right"]
}

test "the demonstration flies a player's course" {
  set_time_limit(120s)
  tab = open_game()
  store_course(tab, 1, "Home Run", pims_code)
  tab.click(css(".courses strong", text: "Home Run"))

  // Each loft's first seat is taken, a moment before the demonstration starts over.
  course = Course.made(design_of("Home Run", pims_code))
  wait(Duration.from_ms(fly_whole_race(course).steps * 1000 / 30) - 400ms)
  for loft in Loft.all {
    place = course.layout().place_of(loft)
    expect color_on(tab, "#sky", place.x - 57.0, place.y + 35.0) == loft.color
  }
}

test "the chosen course follows another tab's edit, and gives way when it's removed there" {
  tab = open_game()
  store_course(tab, 1, "Home Run", pims_code)
  tab.click(css(".courses strong", text: "Home Run"))
  store_course(tab, 1, "Away Day", pims_code.replace("620.360", "700.200"))
  wait(400ms)
  expect chosen_course(tab) == ["Away Day"]
  expect color_on(tab, "#land", 694.0, 180.0) == Loft.thistle.color

  tab.store(:local, "course/1", none)
  expect chosen_course(tab) == ["The Long Valley"]
}

test "a race counts toward the layout that it was flown on, though another tab edits the course" {
  tab = open_game()
  store_course(tab, 1, "Home Run", pims_code)
  tab.click(css(".courses strong", text: "Home Run"))
  tab.click("Release the birds")
  wait(2s)
  store_course(tab, 1, "Home Run", pims_code.replace("620.360", "630.360"))
  wait(1s)
  tab.click("End")
  expect tab.stored(:local, "records") == `{"best":{"` + pims_code + `":{"home":0,"steps":36}}}`

  tab.click("Courses")
  expect chosen_course(tab) == ["Home Run"] and tab.count(css(".record")) == 0
}
