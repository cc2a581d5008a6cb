import test_tabs { css, wait }

import ./helpers {
  answer_dialog, choose_course, chosen_course, color_on, drag_piece, open_editor, open_game,
  own_courses, records_shown, save_as, spot_of, store_course,
}
import ./rules/course { the_four }
import ./rules/fixtures { awkward_codes, tight_valley_code }
import ./rules/loft { Loft }

with test_tabs

test "saved courses are listed after the four, oldest first, and one that's damaged is dropped" {
  tab = open_game()
  records = `{"best":{"valley":{"home":190,"steps":60},"`
    + tight_valley_code
    + `":{"home":200,"steps":90}}}`
  tab.store(:local, "records", records)
  store_course(tab, 10, "Newer", tight_valley_code)
  store_course(tab, 9, "Older", awkward_codes[0])
  expect own_courses(tab) == ["Older", "Newer"]

  tab.store(:local, "course/9", each("", `{"number":9,"name":"Old`, "null"))
  tab.reload()
  expect own_courses(tab) == ["Newer"] and tab.stored(:local, "records") == records
  expect records_shown(tab) == ["Your best: 190 home in 2.0 s", "Your best: 200 home in 3.0 s"]
}

test "a saved course that breaks a limit isn't listed" {
  tab = open_game()
  store_course(tab, 1, "Too tight", tight_valley_code.replace("720.850", "710.850"))
  store_course(tab, 2, "Just right", tight_valley_code)
  expect own_courses(tab) == ["Just right"]
}

test "the chosen course follows another tab's edit, and gives way when it's removed there" {
  tab = open_game()
  store_course(tab, 1, "Home Run", tight_valley_code)
  choose_course(tab, "Home Run")
  store_course(tab, 1, "Away Day", tight_valley_code.replace("620.360", "700.200"))
  wait(400ms)
  expect chosen_course(tab) == ["Away Day"]
  expect color_on(tab, "#land", 694.0, 180.0) == Loft.thistle.color

  tab.store(:local, "course/1", none)
  expect chosen_course(tab) == ["The Long Valley"]
}

test "a course is edited in its place, and can't take another's layout" {
  set_time_limit(120s)
  tab = open_game()
  store_course(tab, 1, "First", tight_valley_code)
  store_course(tab, 2, "Second", tight_valley_code.replace("620.360", "630.360"))
  choose_course(tab, "First")
  open_editor(tab)
  drag_piece(tab, (620.0, 360.0), (630.0, 360.0))
  save_as(tab, "Changed")
  expect tab.has_text(css(".keeping"), "already listed, as “Second”")
  tab.click("Cancel")
  wait(1s)

  open_editor(tab)
  expect tab.value("Name") == "First" and spot_of(tab, "Thistle") == "620, 360"
  drag_piece(tab, (620.0, 360.0), (640.0, 360.0))
  save_as(tab, "Changed")
  expect own_courses(tab) == ["Changed", "Second"] and chosen_course(tab) == ["Changed"]

  // A new course that's made from it doesn't take its place.
  tab.click("Make a course")
  tab.press("up")
  save_as(tab, "Third")
  expect own_courses(tab) == ["Changed", "Second", "Third"]
}

test "an edit isn't lost when another tab has removed its course meanwhile" {
  tab = open_game()
  store_course(tab, 1, "First", tight_valley_code)
  store_course(tab, 2, "Second", awkward_codes[0])
  choose_course(tab, "First")
  open_editor(tab)
  tab.store(:local, "course/1", none)
  save_as(tab, "Back")
  expect own_courses(tab) == ["Second", "Back"]
}

test "a save is refused for a layout that another tab has saved unheard" {
  tab = open_game(address: "/?course=Guest&layout={tight_valley_code}")
  tab.store(
    :local,
    "course/1",
    `{"number":1,"name":"Quiet","layout":"` + tight_valley_code + `"}`,
    is_heard: false,
  )
  tab.click("Keep this course")
  expect own_courses(tab) == ["Quiet"] and chosen_course(tab) == ["Quiet"]
  expect tab.stored_keys(:local) == ["course/1"]
}

test "removing a course asks first, and the four can't be edited or removed" {
  set_time_limit(120s)
  tab = open_game()
  store_course(tab, 1, "First", tight_valley_code)
  store_course(tab, 2, "Its twin", tight_valley_code)
  store_course(tab, 3, "Other", awkward_codes[0])
  choose_course(tab, "First")
  tab.click("Remove")
  expect tab.is_visible("Remove “First”?")
  answer_dialog(tab, "Cancel")
  expect own_courses(tab) == ["First", "Other"]

  tab.click("Remove")
  answer_dialog(tab, "Remove")
  expect own_courses(tab) == ["Other"] and chosen_course(tab) == ["The Long Valley"]
  for course in the_four {
    choose_course(tab, course.title())
    expect not tab.is_visible("Edit") and not tab.is_visible("Remove")
  }
}
