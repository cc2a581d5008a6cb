import random

import ./course { copy_of }
import ./design { Design, Name }
import ./fixtures { awkward_courses, piloted_race }
import ./surprise { surprise }

test "the demonstration brings 185 or more home on average, over 20 surprises" {
  set_time_limit(300s)
  name = Name.of("Surprise") else panic("bad name")
  var rng = random.new(5), home = 0
  for _ in 0..20 {
    plan = surprise(copy_of(:valley), edit rng)
    home += piloted_race(:made(Design { name, plan })).tally().home
  }

  expect home >= 20 * 185
}

test "the demonstration brings most birds home on an awkward course too" {
  set_time_limit(120s)
  race = piloted_race(each(awkward_courses()))
  expect race.tally().home >= 150
}
