import test_tabs { css }

import ./helpers { open_game }

with test_tabs

test "R starts a race, P pauses and resumes it, and M turns the sound off" {
  tab = open_game()
  tab.press("p")
  expect tab.count(css(".banner")) == 0
  tab.press("r")
  tab.press("p")
  expect tab.texts(css(".banner")) == ["Paused"]
  tab.press("p")
  expect tab.texts(css(".banner")) == ["3"]
  tab.press("m")
  expect tab.attribute("Sound", "aria-pressed") == "false"
}

// A test's tab has only a QWERTY keyboard, so this makes the event itself.
test "on a Colemak keyboard, the key for a hard turn doesn't restart the race" {
  event = KeyEvent { key: "r", code: "KeyS" }
  var keys = shortcuts.Listener()
  expect action_of(edit keys, event, false) == :restart
  expect action_of(edit keys, event, true) is none
}
