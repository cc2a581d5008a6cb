import ./course { Course }
import ./leader { Leader, Steering, gentle_bank }

// The lofts are out of the way, so only the steering can break up the flock.
const open_country = Layout {
  truck: point(200.0, 400.0),
  heading: 0.0,
  lofts: [point(1400.0, 0.0); 6],
}

// Flies each leg for its number of steps, and counts the stragglers after each.
fn stragglers_after(legs: [(Steering, Int)]) -> List<Int> {
  var flock = Flock(open_country), counts = List<Int>()
  var leader = Leader { position: open_country.truck, heading: 0.0 }
  for (steering, steps) in legs {
    for _ in 0..steps {
      leader.step(steering)
      flock.step(Scene { layout: open_country, leader })
    }

    counts.push(flock.birds.count(bird => bird.status == :straggling))
  }

  counts
}

test "the truck holds each loft's share of the birds" {
  flock = Flock(Course.valley.layout())
  for loft in Loft.all {
    expect flock.birds.count(bird => bird.home == loft) == loft.birds
  }
}

test "the whole flock follows a straight line and a wide bend" {
  expect stragglers_after([(:straight, 150), (:toward(point(1100.0, 850.0)), 150)]) == [0, 0]
}

test "the whole flock follows a quarter turn at a gentle bank" {
  expect stragglers_after([(:straight, 150), (:bank(gentle_bank), 84), (:straight, 60)])[2] == 0
}

test "a hard U-turn throws birds off, and flying back through them gathers them" {
  counts = stragglers_after([(:straight, 150), (:bank(1.0), 70), (:straight, 60)])
  expect counts[1] >= 40
  expect counts[2] < counts[1] / 2
}
