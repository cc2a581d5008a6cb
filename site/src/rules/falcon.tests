import ./race { Race }

test "the falcon scares birds away from itself, and only those that are near" {
  falcon = Falcon { position: point(720.0, 750.0), velocity: point(0.0, 0.0) }
  expect falcon.scare(point(740.0, 750.0)).x > 200.0
  expect falcon.scare(point(820.0, 750.0)).length() == 0.0
}

test "flying straight into the falcon scatters the flock" {
  var race = Race(:moor)
  for _ in 0..210 { race.step(:straight) }
  expect race.tally().stragglers >= 20
}
