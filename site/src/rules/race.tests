import ./pilot { fly_whole_race }

test "every bird can be brought home before dusk" {
  set_time_limit(120s)
  race = fly_whole_race(each(Course.all))
  expect race.tally().home == 200 and race.seconds_left() > 0
}

test "scattering the flock and waiting for dusk brings few home" {
  var race = Race(:valley)
  while not race.is_over() { race.step(:bank(-1.0)) }
  expect race.steps == 90 * 30 and race.seconds_left() == 0
  expect race.tally().home < 50
}
