import test_tabs { wait }

import ./helpers { aim_at, color_on, start_race }
import ./rules/loft { Loft }
import ./rules/race { Race }

with test_tabs

test "the birds are drawn where they're flying, each in its loft's color" {
  set_time_limit(120s)
  tab = start_race()
  tab.resize(1260, 520, pixel_ratio: 2.0)
  wait(3s)
  tab.click("Pause")
  wait(200ms)

  var race = Race(:valley)
  for _ in 0..96 { race.step(:straight) }

  // Some are hidden under others, but by chance alone fewer than one in six would match.
  seen = race.flock.birds.count(
    bird => color_on(tab, "#sky", bird.position.x, bird.position.y) == bird.home.color
  )
  expect seen > 67
}

test "a stranger perches after a loft's own birds, and keeps its own color" {
  set_time_limit(120s)
  tab = start_race()
  wait(2600ms)
  aim_at(tab, 100.0, 990.0)
  wait(8s)

  // These are Poppy's first seat and its thirty-seventh, and it has only 34 birds of its own.
  expect color_on(tab, "#sky", 423.0, 885.0) == Loft.poppy.color
  stranger = color_on(tab, "#sky", 423.0, 924.0)
  expect Loft.all.any(loft => loft != :poppy and loft.color == stranger)
}
