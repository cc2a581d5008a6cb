import test_tabs { css, wait }

import ./helpers { open_game, start_race }

with test_tabs

test "asking for help pauses the race, and it stays paused afterward" {
  tab = start_race(flown: 200ms)
  tab.click("How to play")
  expect tab.is_visible("How to lead pigeons")
  wait(5s)
  tab.click("Got it")
  expect not tab.is_visible("How to lead pigeons")
  expect tab.is_visible("Paused") and tab.is_visible("90 s to dusk")
}

test "? opens the help, and no shortcut sets the birds flying behind it" {
  tab = start_race(flown: 200ms)
  tab.press("?")
  tab.press("p")
  tab.press("r")
  expect tab.is_visible("How to lead pigeons") and tab.texts(css(".banner")) == ["Paused"]
}

test "the help says how far a lure reaches" {
  tab = open_game()
  tab.click("How to play")
  expect tab.has_text(css(".help"), "lure reaches half as far again as the loft's ring")
}

test "the help explains the whistle, and lists its key" {
  tab = open_game()
  tab.click("How to play")
  expect tab.has_text(css(".help"), "Stragglers within 300 units")
  expect tab.has_text(css(".help dl"), "Whistle, once a race")
}

test "the help explains a player's own courses" {
  tab = open_game()
  tab.click("How to play")
  for words in [
    "Make a course",
    "240 apart",
    "belongs to the layout",
    "Keep this course",
    "first four",
  ] {
    expect tab.has_text(css(".help"), words)
  }
}
