import math { tau }

import ../viewport { Viewport }
import ./course { Course, the_four }
import ./map { map_center }
import ./plane { direction }
import ./race { Race }

// No window shows less of the country than this one does.
const tightest = Viewport { width: 1440.0, height: 1040.0 }

fn is_in_view(bird: Bird) -> Bool {
  pixel = tightest.to_screen(bird.position)
  0.0 <= pixel.x <= tightest.width and 0.0 <= pixel.y <= tightest.height
}

test "birds that come loose in a corner circle where the player can see them" {
  var race = Race(:valley)
  corner = point(64.0, 1000.0)
  while distance(race.leader.position, corner) >= 110.0 { race.step(:toward(corner)) }
  for _ in 0..70 { race.step(:bank(1.0)) }
  for _ in 0..450 { race.step(:toward(point(700.0, 500.0))) }

  expect race.tally().stragglers > 0
  expect race.flock.birds.count(bird => not is_in_view(bird)) == 0
}

test "whichever edge the flock is led to, and however it turns there, no bird stays out of view" {
  set_time_limit(120s)
  var race = Race(each(the_four))
  edge = nearest_on_map(map_center + direction(F64(each(0..8)) * tau / 8.0) * 900.0)
  (bank, turning_steps) = each((1.0, 70), (-1.0, 70), (0.3, 360))
  while distance(race.leader.position, edge) >= 110.0 {
    expect not race.is_over()
    race.step(:toward(edge))
  }

  var steps_unseen = List.filled(200, 0)
  for step in 0..360 {
    race.step(if step < turning_steps { :bank(bank) } else { :toward(map_center) })
    for i, bird in race.flock.birds {
      steps_unseen[i] = if is_in_view(bird) { 0 } else { steps_unseen[i] + 1 }
      expect steps_unseen[i] <= 2 * 30
    }
  }
}
