import test_tabs { css, wait }

import ./helpers {
  choose_course, chosen_course, color_on, copy_link, open_game, own_courses, records_shown,
  release_birds, store_course,
}
import ./rules/fixtures { open_code, tight_valley_code }
import ./rules/loft { Loft }

with test_tabs

const home_run = "/?course=Home+Run&layout={tight_valley_code}"

test "a friend who opens a link can fly its course, and it's listed only once they keep it" {
  set_time_limit(120s)
  sender = open_game()
  sender.store(:local, "records", `{"best":{"` + tight_valley_code + `":{"home":200,"steps":90}}}`)
  store_course(sender, 1, "Home Run", tight_valley_code)
  choose_course(sender, "Home Run")
  link = copy_link(sender)
  expect link == home_run and records_shown(sender).size == 1
  sender.close()

  tab = open_game(address: link, browser: "friend")
  expect chosen_course(tab) == ["Home Run"] and records_shown(tab).is_empty()
  expect color_on(tab, "#land", 714.0, 830.0) == Loft.marigold.color
  expect own_courses(tab) == [] and tab.stored_keys(:local) == []

  release_birds(tab, flown: 1200ms)
  expect tab.texts(css("h2")) == ["Home Run"]
  tab.click("End")
  wait(1s)
  tab.click("Courses")
  expect tab.texts(css(".guest .record")) == ["Your best: 0 home in 1.2 s"]

  tab.visit("/")
  expect own_courses(tab) == [] and chosen_course(tab) == ["The Long Valley"]
  tab.visit(link)
  tab.click("Keep this course")
  expect chosen_course(tab) == ["Home Run"] and not tab.is_visible("Keep this course")
  tab.visit("/")
  expect own_courses(tab) == ["Home Run"]
}

test "a link to a layout that's listed chooses that entry, by the name that it has there" {
  tab = open_game()
  store_course(tab, 1, "Mine", tight_valley_code)
  tab.visit(home_run)
  expect chosen_course(tab) == ["Mine"] and own_courses(tab) == ["Mine"]
  expect not tab.is_visible("Keep this course")
}

test "a link that's cut short or breaks a limit says so, shows The Long Valley and saves nothing" {
  tab = open_game(
    address: each(
      home_run.replace("_none", ""),
      home_run.replace("720.850", "710.850"),
      "/?course=%E9%ZZ%",
    )
  )
  expect tab.has_text(css(".panel [role=alert]"), "That link can't be opened.")
  expect chosen_course(tab) == ["The Long Valley"] and tab.stored_keys(:local) == []
  expect color_on(tab, "#land", 874.0, 640.0) == Loft.marigold.color

  choose_course(tab, "Falcon Moor")
  expect tab.count(css(".panel [role=alert]")) == 0 and tab.address() == "/"
}

test "a course that was sent outlasts a reload, and a Keep that fails" {
  tab = open_game(address: home_run)
  tab.reload()
  tab.set_storage_full(true)
  tab.click("Keep this course")
  expect tab.has_text(css(".toast"), "Saving failed")
  expect chosen_course(tab) == ["Home Run"] and own_courses(tab) == []
}

test "a link that's open in two tabs is kept once" {
  tabs = [open_game(address: home_run), open_game(address: home_run)]
  tabs[0].click("Keep this course")
  wait(200ms)
  for tab in tabs {
    expect own_courses(tab) == ["Home Run"] and chosen_course(tab) == ["Home Run"]
    expect not tab.is_visible("Keep this course")
  }
}

test "a course that was sent goes when another is chosen, and a reload doesn't bring it back" {
  tab = open_game(address: "/?course=Open&layout={open_code}")
  expect chosen_course(tab) == ["Open"] and tab.count(css(".guest")) == 1
  choose_course(tab, "The Village")
  expect chosen_course(tab) == ["The Village"] and own_courses(tab) == []
  expect tab.count(css(".guest")) == 0 and tab.address() == "/"
  tab.reload()
  expect chosen_course(tab) == ["The Long Valley"] and tab.count(css(".guest")) == 0
}
