import ./course { nearest_on_map }
import ./pilot { fly_whole_race }
import ./plane { distance }

test "every bird can be brought home before dusk" {
  set_time_limit(120s)
  race = fly_whole_race(each(Course.all))
  expect race.tally().home == 200 and race.seconds_left() > 0
}

test "scattering the flock and waiting for dusk brings few home" {
  var race = Race(:valley)
  while not race.is_over() { race.step(:bank(-1.0)) }
  expect race.steps == 90 * 30 and race.seconds_left() == 0
  expect race.tally().home < 50
}

// A bird that was lost to a NaN or far off the map would keep every claim, and never come home.
test "a flock that's left to wander all day stays near the map" {
  set_time_limit(120s)
  var race = Race(each(Course.all))
  bank = each(0.0, 0.3)
  while not race.is_over() {
    race.step(:bank(bank))
    expect race.flock.birds.all(
      bird => distance(bird.position, nearest_on_map(bird.position)) < 100.0
    )
  }
}
