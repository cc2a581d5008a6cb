import test_tabs { BrowserTab, becomes_true, css, wait }

import ./helpers { color_on, fly_round_valley, start_race, totals }

with test_tabs

fn across_last_leg(tab: BrowserTab) -> List<Text> {
  List.filled_by(40, y => color_on(tab, "#river", 380.0, 200.0 + F64(y) * 4.0))
}

test "the final map shows the river where the flock flew, and goes when the next race starts" {
  set_time_limit(180s)
  tab = start_race()
  fly_round_valley(tab)
  expect tab.count(css("#river")) == 1 and tab.count(css("#sky")) == 0
  expect totals(tab) == [0, 200, 0] and tab.is_visible("Every bird home")
  expect tab.texts(css(".rosette")) == ["Gold"]

  // Only Foxglove's birds are left between the last two lofts, and nothing flew south of them.
  colors = across_last_leg(tab)
  expect colors.has("#f065b5") and not colors.has("#e5433d")
  expect color_on(tab, "#river", 380.0, 500.0) < "#30"

  tab.resize(900, 500)
  tab.resize(1260, 520)
  wait(400ms)
  expect across_last_leg(tab).has("#f065b5")

  tab.click("Fly it again")
  expect tab.count(css("#river")) == 0 and tab.count(css("#sky")) == 1
}

test "the map can be saved as a picture, once it's finished" {
  tab = start_race()
  wait(1s)
  tab.click("End")
  wait(1s)
  expect tab.is_disabled("Save the map")
  wait(2s)
  tab.click("Save the map")
  expect becomes_true(10s, () => tab.downloads().size == 1)
  picture = tab.downloads()[0]
  expect picture.name == "pigeons-valley.png" and picture.body[1..].starts_with("PNG")
}
