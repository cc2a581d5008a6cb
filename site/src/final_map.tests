import test_tabs { BrowserTab, css, wait }

import ./helpers { color_on, fly_round_valley, start_race, totals }

with test_tabs

fn across_last_leg(tab: BrowserTab) -> List<Text> {
  List.filled_by(40, y => color_on(tab, "#river", 380.0, 200.0 + F64(y) * 4.0))
}

test "the final map shows the river where the flock flew, and goes when the next race starts" {
  set_time_limit(180s)
  tab = start_race()
  fly_round_valley(tab)
  expect tab.count(css("#river")) == 1 and tab.count(css("#sky")) == 0
  expect totals(tab) == [0, 200, 0] and tab.is_visible("Every bird home")
  expect tab.texts(css(".rosette")) == ["Gold"]

  // Only Foxglove's birds are left between the last two lofts, and nothing flew south of them.
  colors = across_last_leg(tab)
  expect colors.has("#f065b5") and not colors.has("#e5433d")
  expect color_on(tab, "#river", 380.0, 500.0) < "#30"

  tab.resize(900, 500)
  tab.resize(1260, 520)
  wait(400ms)
  expect across_last_leg(tab).has("#f065b5")

  tab.click("Fly it again")
  expect tab.count(css("#river")) == 0 and tab.count(css("#sky")) == 1
}
