import ./plane { point }
import ./race { Race }

test "the falcon scares birds away from itself, and only those that are near" {
  falcon = Falcon { position: point(720.0, 750.0), velocity: point(0.0, 0.0) }
  expect falcon.scare(point(740.0, 750.0)).x > 200.0
  expect falcon.scare(point(820.0, 750.0)).length() == 0.0
}

test "flying straight into the falcon scatters the flock" {
  var race = Race(:moor)
  for _ in 0..210 { race.step(:straight) }
  expect race.tally().stragglers >= 20
}

test "wherever its circle is, the falcon flies 250 units from the center, at 105 a second" {
  center = each(point(720.0, 500.0), point(250.0, 250.0))
  seconds = each(0.0, 7.0, 89.0)
  (now, soon) = (Falcon.at(center, seconds), Falcon.at(center, seconds + 0.01))
  expect distance(now.position, center).is_near(250.0, 0.001)
  expect distance(now.position, soon.position).is_near(1.05, 0.001)
}
