import test_tabs { BrowserTab, css, wait }

import ./helpers { aim_at, start_race, totals }
import ./rules/fixtures { careless_target }

with test_tabs

fn column(tab: BrowserTab, number: Int) -> List<Int> {
  tab.texts(css("tbody tr > :nth-child({number})")).filter_map(text => text.to_int())
}

test "the table counts a stray under its own loft, and adds up to the totals" {
  set_time_limit(120s)
  tab = start_race(flown: 200ms)
  expect tab.texts(css(".totals dt")) == ["Flying", "Home", "Wrong loft"]
  expect tab.texts(css("thead th")) == ["Birds of", "Flying", "Home", "Wrong loft"]
  expect tab.texts(css("tbody tr > :first-child"))
    == ["Poppy", "Marigold", "Fern", "Bluebell", "Thistle", "Foxglove"]
  expect column(tab, 2) == [34, 34, 33, 33, 33, 33]
  wait(2600ms)
  aim_at(tab, careless_target)
  wait(2s)
  expect tab.texts(css(".advice")) == ["Strangers are going down at Poppy!"]
  wait(6s)

  (flying, home, wrong_loft) = (column(tab, 2), column(tab, 3), column(tab, 4))
  expect [flying.sum(), home.sum(), wrong_loft.sum()] == totals(tab)
  expect List.filled_by(6, row => flying[row] + home[row] + wrong_loft[row])
    == [34, 34, 33, 33, 33, 33]

  // The flock has been near no loft but Poppy, which is the first.
  expect home[0] > 0 and home[1..].sum() == 0
  expect wrong_loft[0] == 0 and wrong_loft[1..].all(count => count > 0)
}
