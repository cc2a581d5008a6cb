import ./choice { Status }
import ./course { Course }
import ./leader { Leader, Steering, gentle_bank }
import ./plane { Point }
import ./tally { Tally }

// The lofts are out of the way, so only the steering can break up the flock.
const open_country = Layout {
  truck: point(200.0, 400.0),
  heading: 0.0,
  lofts: [point(1400.0, 0.0); 6],
}

// Flies each leg for its number of steps, and counts the stragglers after each.
fn stragglers_after(legs: [(Steering, Int)]) -> List<Int> {
  var flock = Flock(open_country), counts = List<Int>()
  var leader = Leader { position: open_country.truck, heading: 0.0 }
  for (steering, steps) in legs {
    for _ in 0..steps {
      leader.step(steering)
      flock.step(Scene { layout: open_country, leader })
    }

    counts.push(flock.birds.count(bird => bird.status == :straggling))
  }

  counts
}

test "the truck holds each loft's share of the birds" {
  flock = Flock(Course.valley.layout())
  for loft in Loft.all {
    expect flock.birds.count(bird => bird.home == loft) == loft.birds
  }
}

test "the whole flock follows a straight line and a wide bend" {
  expect stragglers_after([(:straight, 150), (:toward(point(1100.0, 850.0)), 150)]) == [0, 0]
}

test "the whole flock follows a quarter turn at a gentle bank" {
  expect stragglers_after([(:straight, 150), (:bank(gentle_bank), 84), (:straight, 60)])[2] == 0
}

test "a hard U-turn throws birds off, and flying back through them gathers them" {
  counts = stragglers_after([(:straight, 150), (:bank(1.0), 70), (:straight, 60)])
  expect counts[1] >= 40
  expect counts[2] < counts[1] / 2
}

const far_away = point(1400.0, 0.0)

fn bird_at(position: Point, home: Loft, status: Status) -> Bird {
  Bird { home, status, position, velocity: point(0.0, 0.0) }
}

// Birds that are going down to their own loft, spread round a circle of radius `gap`.
fn divers_around(bird: Bird, count: Size, loft: Loft, gap: F64 = 19.0) -> List<Bird> {
  List.filled_by(
    count,
    i => bird_at(bird.position + direction(F64(i)) * gap, loft, :descending(loft)),
  )
}

fn step_among(bird: Bird, others: [Bird], course: Course, leader_at: Point = far_away) -> Bird {
  scene = Scene { layout: course.layout(), leader: Leader { position: leader_at, heading: 0.0 } }
  stepped(bird, others, scene, 0.0)
}

// On the valley, Poppy is at (480, 850).
fn straggler_north_of_poppy(gap: F64) -> Bird {
  bird_at(point(480.0, 850.0 - gap), :fern, :straggling)
}

test "a lure reaches 180 units from its loft and no further, however many birds are going down" {
  (gap, expected) = each((180.0, Status.descending(:poppy)), (181.0, Status.straggling))
  bird = straggler_north_of_poppy(gap)
  expect step_among(bird, divers_around(bird, each(10, 199), :poppy), :valley).status == expected
}

test "the leader gathers a straggler that's just out of a lure's reach" {
  bird = straggler_north_of_poppy(181.0)
  divers = divers_around(bird, 2, :poppy, gap: 20.0)
  beside = bird.position + point(10.0, 0.0)
  expect step_among(bird, divers, :valley, leader_at: beside).status == :following
}

test "birds that are going down loosen the flock even where their lure doesn't reach" {
  bird = Bird { ..straggler_north_of_poppy(300.0), status: :following }
  (count, expected) = each((0, Status.following), (30, Status.straggling))
  divers = divers_around(bird, count, :poppy)
  ahead = bird.position + point(65.0, 0.0)
  expect step_among(bird, divers, :valley, leader_at: ahead).status == expected
}

test "within its reach, a lure passes on from a stranger that has been lured" {
  bird = straggler_north_of_poppy(170.0)
  lured = Bird { ..straggler_north_of_poppy(160.0), status: :descending(:poppy) }
  expect step_among(bird, [lured], :valley).status == :descending(:poppy)
}

test "a stronger lure that's out of reach doesn't hide one that's in reach" {
  // This is 228 units from Poppy, and 108 from Thistle.
  bird = bird_at(point(640.0, 550.0), :marigold, :straggling)
  divers = divers_around(bird, 5, :poppy) + divers_around(bird, 2, :thistle)
  expect step_among(bird, divers, :village).status == :descending(:thistle)
}

test "a lured bird flies on through its own ring, and is counted at the wrong loft" {
  var bird = bird_at(point(650.0, 292.0), :bluebell, :descending(:poppy))
  expect distance(bird.position, Course.village.layout().place_of(:bluebell)) < sight_range
  for _ in 0..150 {
    bird = step_among(bird, [], :village)
    expect bird.status is :descending(:poppy) | :landed(:poppy)
  }

  expect Tally.of([bird]) == Tally { wrong_loft: 1 }
}
