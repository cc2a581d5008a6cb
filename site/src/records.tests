// Setting, saving and showing the best race on each layout.
import test_tabs { BrowserTab, css, wait }

import ./helpers {
  aim_at, answer_dialog, choose_course, chosen_course, copy_link, drag_piece, open_editor,
  open_game, open_game_on, own_courses, records_shown, release_birds, save_as, start_race,
  store_course, totals,
}
import ./rules/course { Course, the_four }
import ./rules/fixtures { past_poppy, tight_valley_code }
import ./rules/record_key { key_of }

with test_tabs

// Sheds Poppy's birds, and gives up.
fn deliver_poppy(tab: BrowserTab) {
  aim_at(tab, past_poppy)
  wait(9s)
  tab.click("End")
}

test "a race that's ended early keeps its count, and a worse one leaves the record alone" {
  set_time_limit(120s)
  tab = start_race(flown: 200ms)
  deliver_poppy(tab)
  wait(3s)
  expect totals(tab) == [166, 34, 0] and tab.is_visible("Empty perches tonight")
  expect tab.texts(css(".verdict p")) == ["34 home in 9.2 s. 116 more for bronze."]

  tab.click("Fly it again")
  wait(3s)
  tab.click("End")
  tab.reload()
  expect records_shown(tab) == ["Your best: 34 home in 9.2 s"]
}

test "beating a saved record says so" {
  set_time_limit(120s)
  tab = start_race(flown: 200ms)
  tab.store(
    :local,
    "records",
    `{"best":{"valley":{"home":33,"steps":30},"corners":{"home":190,"steps":1500}}}`,
  )
  deliver_poppy(tab)
  expect tab.has_text(css(".verdict"), "That's your best yet.")
  tab.click("Courses")
  expect records_shown(tab) == ["Your best: 34 home in 9.2 s", "Your best: 190 home in 50.0 s"]
  expect tab.texts(css(".courses .rosette")) == ["Silver"]
}

test "a saved record is shown under its course, with the rosette that it earns" {
  tab = open_game()
  tab.store(:local, "records", `{"best":{"corners":{"home":156,"steps":2700}}}`)
  tab.reload()
  expect tab.texts(css(".courses button:has(.record) strong")) == ["Four Corners"]
  expect records_shown(tab) == ["Your best: 156 home in 90.0 s"]
  expect tab.texts(css(".courses .rosette")) == ["Bronze"]
}

test "a race is saved under the course that it was flown on, and no other" {
  set_time_limit(120s)
  course = each(the_four)
  tab = start_race(course: course, flown: 1200ms)
  tab.click("End")
  expect tab.stored(:local, "records")
    == `{"best":{"` + key_of(course) + `":{"home":0,"steps":36}}}`

  tab.reload()
  expect tab.texts(css(".courses button:has(.record) strong")) == [course.title()]
  expect records_shown(tab) == ["Your best: 0 home in 1.2 s"]
}

test "a race counts toward the layout that it was flown on, though another tab edits the course" {
  tab = open_game()
  store_course(tab, 1, "Home Run", tight_valley_code)
  choose_course(tab, "Home Run")
  release_birds(tab, flown: 200ms)
  store_course(tab, 1, "Home Run", tight_valley_code.replace("620.360", "630.360"))
  wait(1s)
  tab.click("End")
  expect tab.stored(:local, "records")
    == `{"best":{"` + tight_valley_code + `":{"home":0,"steps":36}}}`

  tab.click("Courses")
  expect chosen_course(tab) == ["Home Run"] and records_shown(tab).is_empty()
}

test "a record stays with its layout, through a new name, an edit, a removal and a link" {
  set_time_limit(180s)
  valley = "Your best: 190 home in 2.0 s"
  both: List<Text> = [valley, "Your best: 0 home in 1.2 s"]
  tab = open_game()
  tab.store(:local, "records", `{"best":{"valley":{"home":190,"steps":60}}}`)
  store_course(tab, 1, "Mr Pim's drop?", tight_valley_code)
  choose_course(tab, "Mr Pim's drop?")
  release_birds(tab, flown: 1200ms)
  tab.click("End")
  wait(1s)
  tab.click("Courses")
  expect records_shown(tab) == both

  open_editor(tab)
  expect tab.value("Name") == "Mr Pim's drop?"
  save_as(tab, "Home Run")
  expect own_courses(tab) == ["Home Run"] and records_shown(tab) == both

  for (from, to) in [(620.0, 630.0), (630.0, 620.0)] {
    open_editor(tab)
    drag_piece(tab, (from, 360.0), (to, 360.0))
    save_as(tab, "Home Run")
    expect records_shown(tab) == (if to == 620.0 { both } else { [valley] })
  }

  address = copy_link(tab)
  tab.click("Remove")
  answer_dialog(tab, "Remove")
  expect own_courses(tab) == [] and records_shown(tab) == [valley]
  tab.visit(address)
  expect tab.texts(css(".guest .record")) == [both[1]]
}

test "tabs that race at the same time don't spoil each other's records" {
  set_time_limit(120s)
  tabs = [open_game(), open_game_on(:moor), open_game()]
  for tab in tabs { release_birds(tab) }
  wait(2s)
  for tab in tabs {
    wait(1s)
    tab.click("End")
  }

  // The third tab took longer over the valley than the first did.
  for tab in tabs {
    tab.click("Courses")
    expect records_shown(tab) == ["Your best: 0 home in 1.2 s", "Your best: 0 home in 2.2 s"]
  }
}

test "a race still ends with its map when there's no room to save it" {
  tab = start_race(flown: 200ms)
  tab.set_storage_full(true)
  wait(1s)
  tab.click("End")
  expect tab.count(css("#river")) == 1 and tab.stored(:local, "records") is none
  expect tab.texts(css(".verdict p")) == ["0 home in 1.2 s. 150 more for bronze."]
}

test "a saved record that can't be true isn't shown" {
  tab = open_game()
  tab.store(:local, "records", `{"best":{"valley":{"home":201,"steps":30}}}`)
  tab.reload()
  expect tab.is_visible("Release the birds") and records_shown(tab).is_empty()
}

test "one damaged record doesn't cost the player the others" {
  tab = open_game()
  gold = `"moor":{"home":200,"steps":1500}`
  tab.store(:local, "records", `{"best":{"village":{"home":201,"steps":30},` + gold + "}}")
  tab.reload()
  expect records_shown(tab) == ["Your best: 200 home in 50.0 s"]

  wait(400ms)
  release_birds(tab, flown: 1200ms)
  tab.click("End")
  tab.reload()
  expect records_shown(tab) == ["Your best: 0 home in 1.2 s", "Your best: 200 home in 50.0 s"]
}

test "every sound record outlasts a race, whichever other one is damaged, and however" {
  set_time_limit(120s)
  (damaged, damage) = each(
    (Course.valley, `{"home":-1,"steps":9}`),
    (Course.village, `{"home":9,"steps":-1}`),
    (Course.corners, `{"home":9}`),
    (Course.moor, "null"),
  )
  saved = the_four.map(
    course => "\"{key_of(course)}\":"
      + (if course == damaged { damage } else { `{"home":190,"steps":60}` })
  )

  tab = start_race(flown: 200ms)
  tab.store(:local, "records", `{"best":{` + saved.join(",") + "}}")
  tab.click("End")
  tab.reload()
  expect records_shown(tab).count(record => record == "Your best: 190 home in 2.0 s") == 3
  expect tab.texts(css(".courses button:has(.record) strong"))
    == the_four
      .filter(course => course == :valley or course != damaged)
      .map(course => course.title())
}
