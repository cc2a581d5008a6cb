import test_tabs { css, wait }

import ./helpers { open_game, release_birds, start_race }

with test_tabs

test "R starts a race, P pauses and resumes it, and M turns the sound off" {
  tab = open_game()
  tab.press("p")
  expect tab.count(css(".banner")) == 0
  tab.press("r")
  tab.press("p")
  expect tab.texts(css(".banner")) == ["Paused"]
  tab.press("p")
  expect tab.texts(css(".banner")) == ["3"]
  tab.press("m")
  expect tab.attribute("Sound", "aria-pressed") == "false"
}

test "asking for help pauses the race, and it stays paused afterward" {
  tab = start_race(flown: 200ms)
  tab.click("How to play")
  expect tab.is_visible("How to lead pigeons")
  wait(5s)
  tab.click("Got it")
  expect not tab.is_visible("How to lead pigeons")
  expect tab.is_visible("Paused") and tab.is_visible("90 s to dusk")
}

test "the help says how far a lure reaches" {
  tab = open_game()
  tab.click("How to play")
  expect tab.has_text(css(".help"), "lure reaches half as far again as the loft's ring")
}

test "the help explains the whistle, and lists its key" {
  tab = open_game()
  tab.click("How to play")
  expect tab.has_text(css(".help"), "Stragglers within 300 units")
  expect tab.has_text(css(".help dl"), "Whistle, once a race")
}

test "the help explains a player's own courses" {
  tab = open_game()
  tab.click("How to play")
  for words in [
    "Make a course",
    "240 apart",
    "belongs to the layout",
    "Keep this course",
    "first four",
  ] {
    expect tab.has_text(css(".help"), words)
  }
}

test "? opens the help, and no shortcut sets the birds flying behind it" {
  tab = start_race(flown: 200ms)
  tab.press("?")
  tab.press("p")
  tab.press("r")
  expect tab.is_visible("How to lead pigeons") and tab.texts(css(".banner")) == ["Paused"]
}

test "a race that has been ended can't be paused and resumed" {
  tab = start_race(flown: 200ms)
  tab.click("End")
  tab.press("p")
  tab.hide()
  tab.show()
  tab.press("p")
  wait(3s)
  expect tab.texts(css(".verdict p")) == ["0 home in 0.2 s. 150 more for bronze."]
}

// A test's tab has only a QWERTY keyboard, so this makes the event itself.
test "on a Colemak keyboard, the key for a hard turn doesn't restart the race" {
  event = KeyEvent { key: "r", code: "KeyS" }
  var keys = shortcuts.Listener()
  expect action_of(edit keys, event, false) == :restart
  expect action_of(edit keys, event, true) is none
}

test "W does nothing in the demonstration, on the final map or in the maker" {
  set_time_limit(120s)
  tab = open_game()
  tab.press("w")
  expect tab.is_visible("Release the birds")
  release_birds(tab, flown: 200ms)
  expect tab.is_enabled("Whistle")
  tab.click("End")
  final_map = tab.screen()
  tab.press("w")
  expect tab.screen() == final_map

  tab.click("Courses")
  tab.click("Make a course")
  maker = tab.screen()
  tab.press("w")
  expect tab.screen() == maker
  tab.type("Name", "Swallo")
  tab.press_in("Name", "w")
  expect tab.value("Name") == "Swallow"
}
