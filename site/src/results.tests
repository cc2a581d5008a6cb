import test_tabs { BrowserTab, css, wait }

import ./helpers {
  aim_at, fly_round_valley, open_game, open_game_on, records_shown, release_birds, start_race,
  totals,
}
import ./rules/course { Course, the_four }
import ./rules/fixtures { past_poppy }
import ./rules/race { Race }

with test_tabs

// Sheds Poppy's birds, and gives up.
fn deliver_poppy(tab: BrowserTab) {
  aim_at(tab, past_poppy)
  wait(9s)
  tab.click("End")
}

test "a race that's ended early keeps its count, and a worse one leaves the record alone" {
  set_time_limit(120s)
  tab = start_race(flown: 200ms)
  deliver_poppy(tab)
  wait(3s)
  expect totals(tab) == [166, 34, 0] and tab.is_visible("Empty perches tonight")
  expect tab.texts(css(".verdict p")) == ["34 home in 9.2 s. 116 more for bronze."]

  tab.click("Fly it again")
  wait(3s)
  tab.click("End")
  tab.reload()
  expect records_shown(tab) == ["Your best: 34 home in 9.2 s"]
}

test "beating a saved record says so" {
  set_time_limit(120s)
  tab = start_race(flown: 200ms)
  tab.store(
    :local,
    "records",
    `{"best":{"valley":{"home":33,"steps":30},"corners":{"home":190,"steps":1500}}}`,
  )
  deliver_poppy(tab)
  expect tab.has_text(css(".verdict"), "That's your best yet.")
  tab.click("Courses")
  expect records_shown(tab) == ["Your best: 34 home in 9.2 s", "Your best: 190 home in 50.0 s"]
  expect tab.texts(css(".courses .rosette")) == ["Silver"]
}

test "a record from Four Corners' earlier layout is still shown, with its rosette" {
  tab = open_game()
  tab.store(:local, "records", `{"best":{"corners":{"home":156,"steps":2700}}}`)
  tab.reload()
  expect tab.texts(css(".courses button:has(.record) strong")) == ["Four Corners"]
  expect records_shown(tab) == ["Your best: 156 home in 90.0 s"]
  expect tab.texts(css(".courses .rosette")) == ["Bronze"]
}

test "a race is saved under the course that it was flown on, and no other" {
  set_time_limit(120s)
  course = each(the_four)
  tab = start_race(course: course, flown: 1200ms)
  tab.click("End")
  expect tab.stored(:local, "records") == `{"best":{"` + course.key() + `":{"home":0,"steps":36}}}`

  tab.reload()
  expect tab.texts(css(".courses button:has(.record) strong")) == [course.title()]
  expect records_shown(tab) == ["Your best: 0 home in 1.2 s"]
}

test "tabs that race at the same time don't spoil each other's records" {
  set_time_limit(120s)
  tabs = [open_game(), open_game_on(:moor), open_game()]
  for tab in tabs { release_birds(tab) }
  wait(2s)
  for tab in tabs {
    wait(1s)
    tab.click("End")
  }

  // The third tab took longer over the valley than the first did.
  for tab in tabs {
    tab.click("Courses")
    expect records_shown(tab) == ["Your best: 0 home in 1.2 s", "Your best: 0 home in 2.2 s"]
  }
}

test "a race still ends with its map when there's no room to save it" {
  tab = start_race(flown: 200ms)
  tab.set_storage_full(true)
  wait(1s)
  tab.click("End")
  expect tab.count(css("#river")) == 1 and tab.stored(:local, "records") is none
  expect tab.texts(css(".verdict p")) == ["0 home in 1.2 s. 150 more for bronze."]
}

test "ending a race before it has begun goes back to the courses, with no record" {
  tab = start_race()
  tab.click("End")
  expect tab.is_visible("Release the birds") and records_shown(tab).is_empty()
}

test "a saved record that can't be true isn't shown" {
  tab = open_game()
  tab.store(:local, "records", `{"best":{"valley":{"home":201,"steps":30}}}`)
  tab.reload()
  expect tab.is_visible("Release the birds") and records_shown(tab).is_empty()
}

test "one damaged record doesn't cost the player the others" {
  tab = open_game()
  gold = `"moor":{"home":200,"steps":1500}`
  tab.store(:local, "records", `{"best":{"village":{"home":201,"steps":30},` + gold + "}}")
  tab.reload()
  expect records_shown(tab) == ["Your best: 200 home in 50.0 s"]

  wait(400ms)
  release_birds(tab, flown: 1200ms)
  tab.click("End")
  tab.reload()
  expect records_shown(tab) == ["Your best: 0 home in 1.2 s", "Your best: 200 home in 50.0 s"]
}

test "every sound record outlasts a race, whichever other one is damaged, and however" {
  set_time_limit(120s)
  (damaged, damage) = each(
    (Course.valley, `{"home":-1,"steps":9}`),
    (Course.village, `{"home":9,"steps":-1}`),
    (Course.corners, `{"home":9}`),
    (Course.moor, "null"),
  )
  saved = the_four.map(
    course => "\"{course.key()}\":"
      + (if course == damaged { damage } else { `{"home":190,"steps":60}` })
  )

  tab = start_race(flown: 200ms)
  tab.store(:local, "records", `{"best":{` + saved.join(",") + "}}")
  tab.click("End")
  tab.reload()
  expect records_shown(tab).count(record => record == "Your best: 190 home in 2.0 s") == 3
  expect tab.texts(css(".courses button:has(.record) strong"))
    == the_four
      .filter(course => course == :valley or course != damaged)
      .map(course => course.title())
}

test "a double click on End doesn't throw the map away" {
  tab = start_race(flown: 200ms)
  tab.resize(each(390, 1260), 800)
  wait(1s)
  tab.double_click("End")
  expect tab.count(css("#river")) == 1
}

test "a double press of Enter on End doesn't throw the map away" {
  tab = start_race(flown: 200ms)
  tab.press_in("End", "enter")
  tab.press("enter")
  expect tab.count(css("#river")) == 1
  tab.press("tab")
  expect tab.is_focused("Fly it again")
}

test "however a race ends, no key that was meant for the race throws the map away" {
  set_time_limit(180s)
  tab = start_race(flown: 200ms)
  tab.focus("Pause")
  if each(true, false) { tab.press_in("End", "space") } else { fly_round_valley(tab) }
  for key in ["space", "enter", "p", "left", "right", "down", "a", "d", "s", "m"] {
    tab.press(key)
    expect tab.count(css("#river")) == 1
  }

  tab.press("r")
  expect tab.texts(css(".banner")) == ["3"]
}

test "at dusk the race ends by itself, and the birds that are out still count as flying" {
  set_time_limit(300s)
  tab = start_race()
  tab.key_down("left")
  tab.key_down("down")
  wait(91200ms)
  expect tab.is_visible("1 s to dusk")
  wait(2s)
  expect tab.is_visible("Empty perches tonight") and tab.has_text(css(".verdict"), "in 90.0 s.")

  // The same race is flown again here, without the page.
  var race = Race(:valley)
  while not race.is_over() { race.step(:bank(-1.0)) }
  tally = race.tally()
  expect tally.flying > 0 and totals(tab) == [tally.flying, tally.home, tally.wrong_loft]
}

test "the next goal is the lowest rosette that hasn't been won" {
  expect [149, 150, 185, 200].map(home => next_goal(Score { home, steps: 1 })) == [
    "1 more for bronze.",
    "35 more for silver.",
    "15 more for gold.",
    "Skim the rings for a faster time.",
  ]
}
