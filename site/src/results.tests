import test_tabs { BrowserTab, css, wait }

import ./helpers { fly_round_valley, open_game, release_birds, start_race, totals }
import ./rules/race { Race }

with test_tabs

// A flock that's left alone passes most of these lofts.
const round_link =
  "/?course=Round&layout=1300.100_195_1020.860_380.860_140.860_380.140_140.620_1260.620_1150.250"

fn verdict_shown(tab: BrowserTab) -> List<Text> { tab.texts(css(".verdict :is(h2, p)")) }

test "a race that's ended with 180 home wins bronze" {
  set_time_limit(300s)
  tab = open_game(address: round_link)
  release_birds(tab, flown: 54s)
  tab.click("End")
  expect verdict_shown(tab)
    == ["Most of them made it", "Bronze 180 home in 54.0 s. 5 more for silver."]
  expect tab.texts(css(".rosette-bronze")) == ["Bronze"]
}

// This is the first race that README.md shows.
test "a race that reaches dusk with 196 home wins silver" {
  set_time_limit(300s)
  tab = open_game(address: round_link)
  release_birds(tab, flown: 91s)
  expect verdict_shown(tab) == ["Very nearly all", "Silver 196 home in 90.0 s. 4 more for gold."]
  expect tab.texts(css(".rosette-silver")) == ["Silver"]
}

test "a double click on End doesn't throw the map away" {
  tab = start_race(flown: 200ms)
  tab.resize(each(390, 1260), 800)
  wait(1s)
  tab.double_click("End")
  expect tab.count(css("#river")) == 1
}

test "a double press of Enter on End doesn't throw the map away" {
  tab = start_race(flown: 200ms)
  tab.press_in("End", "enter")
  tab.press("enter")
  expect tab.count(css("#river")) == 1
  tab.press("tab")
  expect tab.is_focused("Fly it again")
}

test "however a race ends, no key that was meant for the race throws the map away" {
  set_time_limit(180s)
  tab = start_race(flown: 200ms)
  tab.focus("Pause")
  if each(true, false) { tab.press_in("End", "space") } else { fly_round_valley(tab) }
  for key in ["space", "enter", "p", "left", "right", "down", "a", "d", "s", "m"] {
    tab.press(key)
    expect tab.count(css("#river")) == 1
  }

  tab.press("r")
  expect tab.texts(css(".banner")) == ["3"]
}

test "at dusk the race ends by itself, and the birds that are out still count as flying" {
  set_time_limit(300s)
  tab = start_race()
  tab.key_down("left")
  tab.key_down("down")
  wait(91200ms)
  expect tab.is_visible("1 s to dusk")
  wait(2s)
  expect tab.is_visible("Empty perches tonight") and tab.has_text(css(".verdict"), "in 90.0 s.")

  // The same race is flown again here, without the page.
  var race = Race(:valley)
  while not race.is_over() { race.step(:bank(-1.0)) }
  tally = race.tally()
  expect tally.flying > 0 and totals(tab) == [tally.flying, tally.home, tally.wrong_loft]
}

test "the next goal is the lowest rosette that hasn't been won" {
  expect [149, 150, 185, 200].map(home => next_goal(Score { home, steps: 1 })) == [
    "1 more for bronze.",
    "35 more for silver.",
    "15 more for gold.",
    "Skim the rings for a faster time.",
  ]
}
