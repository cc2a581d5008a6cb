import ../viewport { Viewport }
import ./race { Race }

// No window shows less of the country than this one does.
const tightest = Viewport { width: 1440.0, height: 1040.0 }

fn is_in_view(bird: Bird) -> Bool {
  pixel = tightest.to_screen(bird.position)
  0.0 <= pixel.x <= tightest.width and 0.0 <= pixel.y <= tightest.height
}

test "birds that come loose in a corner circle where the player can see them" {
  var race = Race(:valley)
  corner = point(64.0, 1000.0)
  while distance(race.leader.position, corner) >= 110.0 { race.step(:toward(corner)) }
  for _ in 0..70 { race.step(:bank(1.0)) }
  for _ in 0..450 { race.step(:toward(point(700.0, 500.0))) }

  expect race.tally().stragglers > 0
  expect race.flock.birds.count(bird => not is_in_view(bird)) == 0
}
