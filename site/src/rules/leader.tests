import math { tau }

import ./map { map_height, map_width }
import ./plane { point }

const eastbound = Leader { position: point(700.0, 500.0), heading: 0.0 }

fn after_a_second(steering: Steering) -> Point { eastbound.path_ahead(steering, 30)[29].position }

test "left alone, the leader flies straight at 80 units a second" {
  expect distance(after_a_second(:straight), point(780.0, 500.0)) < 0.001
}

test "flying east, left is up the map and right is down it" {
  expect after_a_second(:bank(-1.0)).y < 480.0
  expect after_a_second(:bank(1.0)).y > 520.0
}

test "the leader reaches a target, even one behind it" {
  target = each(point(1000.0, 300.0), point(300.0, 500.0), point(700.0, 800.0))
  path = eastbound.path_ahead(:toward(target), 300)
  expect path.any(leader => distance(leader.position, target) < 20.0)
}

test "no steering takes the leader off the map" (orders: List<(u8, i16, i16)>) {
  var leader = eastbound
  for (kind, x, y) in orders {
    choices: [Steering; 4] = [:straight, :bank(-1.0), :bank(1.0), :toward(point(F64(x), F64(y)))]
    for _ in 0..150 {
      leader.step(choices[kind % 4])
      expect 0.0 <= leader.position.x <= map_width
      expect 0.0 <= leader.position.y <= map_height
    }
  }
}

test "the leader turns back from each edge and corner, even while it's steered out" {
  heading = F64(each(0..16)) * tau / 16.0
  outward = each(Steering.straight, Steering.toward(map_center + direction(heading) * 5000.0))
  path = Leader { position: map_center, heading }.path_ahead(outward, 1800)

  // One that only slid along the edge would come to a stop there.
  for step in 30..path.size {
    expect distance(path[step - 30].position, path[step].position) > 20.0
  }
}
