import test_tabs { css, wait }

import ./helpers { open_game }

with test_tabs

test "the page fits a phone" {
  tab = open_game()
  tab.resize(390, 800)
  wait(400ms)
  expect not tab.overflows_horizontally(css("html"))
}

test "no run of clicks and keys breaks the page" {
  set_time_limit(180s)
  open_game().run_random_steps(40)
}
