import random

import ./course { the_four }
import ./fixtures { awkward_courses, piloted_race }
import ./map { nearest_on_map }
import ./plane { distance, point }
import ./senses { look_around, sense }

test "every bird can be brought home before dusk" {
  set_time_limit(120s)
  race = piloted_race(each(the_four))
  expect race.tally().home == 200 and race.seconds_left() > 0
}

// Browsers round a sine differently, and by dusk that can change the count by several birds. A
// first step at a bank that's far too slight to see has the same effect.
test "no course gives a rosette without steering, however the rounding falls" {
  set_time_limit(240s)
  var race = Race(each(the_four))
  race.step(:bank(F64(each(0..8)) * 1.0e-10))
  while not race.is_over() { race.step(:straight) }
  expect race.score().home < 150 and race.score().rosette() is none
}

test "scattering the flock and waiting for dusk brings few home" {
  var race = Race(:valley)
  while not race.is_over() { race.step(:bank(-1.0)) }
  expect race.steps == 90 * 30 and race.seconds_left() == 0
  expect race.tally().home < 50
}

// A bird that was lost to a NaN or far off the map would keep every claim, and never come home.
test "a flock that's left to wander all day stays near the map" {
  set_time_limit(120s)
  var race = Race(each(the_four + awkward_courses()))
  bank = each(0.0, 0.3)
  while not race.is_over() {
    race.step(:bank(bank))
    expect race.flock.birds.all(
      bird => distance(bird.position, nearest_on_map(bird.position)) < 100.0
    )
  }
}

// The claims say what a bird decides, and not how it moves. So these are the harms that they miss.
test "under wild steering, no bird jumps, hangs in the air or has a pull that's NaN" {
  set_time_limit(120s)
  course = each(the_four + awkward_courses())
  layout = course.layout()
  var race = Race(course), rng = random.new(course.scenery()), steering = Steering.straight
  var steps_descending = List.filled(200, 0)
  while not race.is_over() {
    if rng.chance(0.02) {
      choices: [Steering; 4] = [
        :bank(rng.float() * 4.0 - 2.0),
        :toward(layout.lofts[rng.below(6)]),
        :toward(race.leader.position),
        :straight,
      ]
      steering = choices[rng.below(4)]
    }

    before = copy race.flock.birds
    race.step(steering)
    for i, bird in race.flock.birds {
      // Even a bird that's fleeing the falcon flies at under 420 units a second.
      expect distance(before[i].position, bird.position) < 14.0
      if bird.status is :descending(_) { steps_descending[i] += 1 }
    }

    watched = before[race.steps % 200]
    senses = sense(watched, look_around(watched, before, race.leader), layout)
    expect 0.0 <= senses.neighbor_pull < 1.0 and 0.0 < senses.home_pull <= 1.0
  }

  expect race.tally().home > 0
  expect steps_descending.all(steps => steps < 6 * 30)
}

test "a hard turn short of Poppy loses the strangers near it, and leaves the rest circling" {
  poppy = point(480.0, 850.0)
  var race = Race(:valley), lured_from = List<F64>()
  for step in 0..150 {
    before = copy race.flock.birds
    race.step(if step < 90 { :straight } else { :bank(-1.0) })
    for i, bird in before {
      is_loose_stranger = bird.home != :poppy and bird.status == :straggling
      if is_loose_stranger and race.flock.birds[i].status == :descending(:poppy) {
        lured_from.push(distance(bird.position, poppy))
      }
    }
  }

  expect not lured_from.is_empty()
  expect lured_from.count(gap => gap > 180.0) == 0
  expect race.tally().stragglers > 12
}

// Any change to a course, or to how birds fly, would make the records that players hold unfair.
test "each of the four has a fixed time for the pilot, and a fixed count with no steering" {
  set_time_limit(120s)
  (course, piloted_steps, home_untouched) = each(
    (Course.valley, 1260, 137),
    (Course.village, 925, 88),
    (Course.corners, 2303, 142),
    (Course.moor, 1084, 117),
  )
  expect piloted_race(course).score() == Score { home: 200, steps: piloted_steps }

  var race = Race(course)
  while not race.is_over() { race.step(:straight) }
  expect race.score().home == home_untouched
}
