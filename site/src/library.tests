import test_tabs { BrowserTab, css, wait }

import ./helpers {
  choose_course, chosen_course, color_on, copy_link, drag_piece, open_game, own_courses,
  records_shown, release_birds, save_as, spot_of, store_course,
}
import ./rules/course { the_four }
import ./rules/fixtures { awkward_codes, design_of, piloted_race, tight_valley_code }
import ./rules/loft { Loft }

with test_tabs

test "saved courses are listed after the four, oldest first, and one that's damaged is dropped" {
  tab = open_game()
  records = `{"best":{"valley":{"home":190,"steps":60},"`
    + tight_valley_code
    + `":{"home":200,"steps":90}}}`
  tab.store(:local, "records", records)
  store_course(tab, 10, "Newer", tight_valley_code)
  store_course(tab, 9, "Older", awkward_codes[0])
  expect own_courses(tab) == ["Older", "Newer"]

  tab.store(:local, "course/9", each("", `{"number":9,"name":"Old`, "null"))
  tab.reload()
  expect own_courses(tab) == ["Newer"] and tab.stored(:local, "records") == records
  expect records_shown(tab) == ["Your best: 190 home in 2.0 s", "Your best: 200 home in 3.0 s"]
}

test "a saved course that breaks a limit isn't listed" {
  tab = open_game()
  store_course(tab, 1, "Too tight", tight_valley_code.replace("720.850", "710.850"))
  store_course(tab, 2, "Just right", tight_valley_code)
  expect own_courses(tab) == ["Just right"]
}

test "the demonstration flies a player's course" {
  set_time_limit(120s)
  tab = open_game()
  store_course(tab, 1, "Home Run", tight_valley_code)
  choose_course(tab, "Home Run")

  // Each loft's first seat is taken, a moment before the demonstration starts over.
  course = Course.made(design_of("Home Run", tight_valley_code))
  wait(Duration.from_ms(piloted_race(course).steps * 1000 / 30) - 400ms)
  for loft in Loft.all {
    place = course.layout().place_of(loft)
    expect color_on(tab, "#sky", place.x - 57.0, place.y + 35.0) == loft.color
  }
}

test "the chosen course follows another tab's edit, and gives way when it's removed there" {
  tab = open_game()
  store_course(tab, 1, "Home Run", tight_valley_code)
  choose_course(tab, "Home Run")
  store_course(tab, 1, "Away Day", tight_valley_code.replace("620.360", "700.200"))
  wait(400ms)
  expect chosen_course(tab) == ["Away Day"]
  expect color_on(tab, "#land", 694.0, 180.0) == Loft.thistle.color

  tab.store(:local, "course/1", none)
  expect chosen_course(tab) == ["The Long Valley"]
}

test "a race counts toward the layout that it was flown on, though another tab edits the course" {
  tab = open_game()
  store_course(tab, 1, "Home Run", tight_valley_code)
  choose_course(tab, "Home Run")
  release_birds(tab, flown: 200ms)
  store_course(tab, 1, "Home Run", tight_valley_code.replace("620.360", "630.360"))
  wait(1s)
  tab.click("End")
  expect tab.stored(:local, "records")
    == `{"best":{"` + tight_valley_code + `":{"home":0,"steps":36}}}`

  tab.click("Courses")
  expect chosen_course(tab) == ["Home Run"] and records_shown(tab).is_empty()
}

fn open_editor(tab: BrowserTab) {
  tab.click("Edit")
  wait(400ms)
}

fn answer(tab: BrowserTab, button: Str) {
  wait(1s)
  tab.click(css("dialog button", text: button))
  wait(1s)
}

test "a record stays with its layout, through a new name, an edit, a removal and a link" {
  set_time_limit(180s)
  valley = "Your best: 190 home in 2.0 s"
  both: List<Text> = [valley, "Your best: 0 home in 1.2 s"]
  tab = open_game()
  tab.store(:local, "records", `{"best":{"valley":{"home":190,"steps":60}}}`)
  store_course(tab, 1, "Mr Pim's drop?", tight_valley_code)
  choose_course(tab, "Mr Pim's drop?")
  release_birds(tab, flown: 1200ms)
  tab.click("End")
  wait(1s)
  tab.click("Courses")
  expect records_shown(tab) == both

  open_editor(tab)
  expect tab.value("Name") == "Mr Pim's drop?"
  save_as(tab, "Home Run")
  expect own_courses(tab) == ["Home Run"] and records_shown(tab) == both

  for (from, to) in [(620.0, 630.0), (630.0, 620.0)] {
    open_editor(tab)
    drag_piece(tab, (from, 360.0), (to, 360.0))
    save_as(tab, "Home Run")
    expect records_shown(tab) == (if to == 620.0 { both } else { [valley] })
  }

  address = copy_link(tab)
  tab.click("Remove")
  answer(tab, "Remove")
  expect own_courses(tab) == [] and records_shown(tab) == [valley]
  tab.visit(address)
  expect tab.texts(css(".guest .record")) == [both[1]]
}

test "a course is edited in its place, and can't take another's layout" {
  set_time_limit(120s)
  tab = open_game()
  store_course(tab, 1, "First", tight_valley_code)
  store_course(tab, 2, "Second", tight_valley_code.replace("620.360", "630.360"))
  choose_course(tab, "First")
  open_editor(tab)
  drag_piece(tab, (620.0, 360.0), (630.0, 360.0))
  save_as(tab, "Changed")
  expect tab.has_text(css(".keeping"), "already listed, as “Second”")
  tab.click("Cancel")
  wait(1s)

  open_editor(tab)
  expect tab.value("Name") == "First" and spot_of(tab, "Thistle") == "620, 360"
  drag_piece(tab, (620.0, 360.0), (640.0, 360.0))
  save_as(tab, "Changed")
  expect own_courses(tab) == ["Changed", "Second"] and chosen_course(tab) == ["Changed"]

  // A new course that's made from it doesn't take its place.
  tab.click("Make a course")
  tab.press("up")
  save_as(tab, "Third")
  expect own_courses(tab) == ["Changed", "Second", "Third"]
}

test "an edit isn't lost when another tab has removed its course meanwhile" {
  tab = open_game()
  store_course(tab, 1, "First", tight_valley_code)
  store_course(tab, 2, "Second", awkward_codes[0])
  choose_course(tab, "First")
  open_editor(tab)
  tab.store(:local, "course/1", none)
  save_as(tab, "Back")
  expect own_courses(tab) == ["Second", "Back"]
}

test "a save is refused for a layout that another tab has saved unheard" {
  tab = open_game(address: "/?course=Guest&layout={tight_valley_code}")
  tab.store(
    :local,
    "course/1",
    `{"number":1,"name":"Quiet","layout":"` + tight_valley_code + `"}`,
    is_heard: false,
  )
  tab.click("Keep this course")
  expect own_courses(tab) == ["Quiet"] and chosen_course(tab) == ["Quiet"]
  expect tab.stored_keys(:local) == ["course/1"]
}

test "removing a course asks first, and the four can't be edited or removed" {
  set_time_limit(120s)
  tab = open_game()
  store_course(tab, 1, "First", tight_valley_code)
  store_course(tab, 2, "Its twin", tight_valley_code)
  store_course(tab, 3, "Other", awkward_codes[0])
  choose_course(tab, "First")
  tab.click("Remove")
  expect tab.is_visible("Remove “First”?")
  answer(tab, "Cancel")
  expect own_courses(tab) == ["First", "Other"]

  tab.click("Remove")
  answer(tab, "Remove")
  expect own_courses(tab) == ["Other"] and chosen_course(tab) == ["The Long Valley"]
  for course in the_four {
    choose_course(tab, course.title())
    expect not tab.is_visible("Edit") and not tab.is_visible("Remove")
  }
}
