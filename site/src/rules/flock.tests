import ./choice { Status }
import ./course { Course }
import ./falcon { Falcon }
import ./leader { Leader, Steering, gentle_bank }
import ./senses { sight_range }
import ./tally { Tally }

// The lofts are out of the way, so only the steering can break up the flock.
const open_country = Layout {
  truck: point(200.0, 400.0),
  heading: 0.0,
  lofts: [point(1400.0, 0.0); 6],
}

// Flies each leg for its number of steps, and counts the stragglers after each.
fn stragglers_after(legs: [(Steering, Int)]) -> List<Int> {
  var flock = Flock(open_country), counts = List<Int>()
  var leader = Leader { position: open_country.truck, heading: 0.0 }
  for (steering, steps) in legs {
    for _ in 0..steps {
      leader.step(steering)
      flock.step(Scene { layout: open_country, leader })
    }

    counts.push(flock.birds.count(bird => bird.status == :straggling))
  }

  counts
}

test "the truck holds each loft's share of the birds" {
  flock = Flock(Course.valley.layout())
  for loft in Loft.all {
    expect flock.birds.count(bird => bird.home == loft) == loft.birds
  }
}

test "the whole flock follows a straight line and a wide bend" {
  expect stragglers_after([(:straight, 150), (:toward(point(1100.0, 850.0)), 150)]) == [0, 0]
}

test "the whole flock follows a quarter turn at a gentle bank" {
  expect stragglers_after([(:straight, 150), (:bank(gentle_bank), 84), (:straight, 60)])[2] == 0
}

test "a hard U-turn throws birds off, and flying back through them gathers them" {
  counts = stragglers_after([(:straight, 150), (:bank(1.0), 70), (:straight, 60)])
  expect counts[1] >= 40
  expect counts[2] < counts[1] / 2
}

const far_away = point(1400.0, 0.0)

fn bird_at(position: Point, home: Loft, status: Status) -> Bird {
  Bird { home, status, position, velocity: point(0.0, 0.0) }
}

// Birds that are going down to their own loft, spread round a circle of radius `gap`.
fn divers_around(bird: Bird, count: Size, loft: Loft, gap: F64 = 19.0) -> List<Bird> {
  List.filled_by(
    count,
    i => bird_at(bird.position + direction(F64(i)) * gap, loft, :descending(loft)),
  )
}

fn step_among(bird: Bird, others: [Bird], course: Course, leader_at: Point = far_away) -> Bird {
  scene = Scene { layout: course.layout(), leader: Leader { position: leader_at, heading: 0.0 } }
  stepped(bird, others, scene, 0.0)
}

// On the valley, Poppy is at (480, 850).
fn straggler_north_of_poppy(gap: F64) -> Bird {
  bird_at(point(480.0, 850.0 - gap), :fern, :straggling)
}

test "a lure reaches 180 units from its loft and no further, however many birds are going down" {
  (gap, expected) = each((180.0, Status.descending(:poppy)), (181.0, Status.straggling))
  bird = straggler_north_of_poppy(gap)
  expect step_among(bird, divers_around(bird, each(10, 199), :poppy), :valley).status == expected
}

test "the leader gathers a straggler that's just out of a lure's reach" {
  bird = straggler_north_of_poppy(181.0)
  divers = divers_around(bird, 2, :poppy, gap: 20.0)
  beside = bird.position + point(10.0, 0.0)
  expect step_among(bird, divers, :valley, leader_at: beside).status == :following
}

test "birds that are going down loosen the flock even where their lure doesn't reach" {
  bird = Bird { ..straggler_north_of_poppy(300.0), status: :following }
  (count, expected) = each((0, Status.following), (30, Status.straggling))
  divers = divers_around(bird, count, :poppy)
  ahead = bird.position + point(65.0, 0.0)
  expect step_among(bird, divers, :valley, leader_at: ahead).status == expected
}

test "within its reach, a lure passes on from a stranger that has been lured" {
  bird = straggler_north_of_poppy(170.0)
  lured = Bird { ..straggler_north_of_poppy(160.0), status: :descending(:poppy) }
  expect step_among(bird, [lured], :valley).status == :descending(:poppy)
}

test "a stronger lure that's out of reach doesn't hide one that's in reach" {
  // This is 228 units from Poppy, and 108 from Thistle.
  bird = bird_at(point(640.0, 550.0), :marigold, :straggling)
  divers = divers_around(bird, 5, :poppy) + divers_around(bird, 2, :thistle)
  expect step_among(bird, divers, :village).status == :descending(:thistle)
}

test "a lured bird flies on through its own ring, and is counted at the wrong loft" {
  var bird = bird_at(point(650.0, 292.0), :bluebell, :descending(:poppy))
  expect distance(bird.position, Course.village.layout().place_of(:bluebell)) < sight_range
  for _ in 0..150 {
    bird = step_among(bird, [], :village)
    expect bird.status is :descending(:poppy) | :landed(:poppy)
  }

  expect Tally.of([bird]) == Tally { wrong_loft: 1 }
}

// The bird, after a whistle at that place. It takes the place of one of its own loft's in a flock.
fn after_whistle(bird: Bird, place: Point) -> Bird {
  var flock = Flock(open_country)
  flock.birds[Int(bird.home)] = bird
  flock.hear_whistle(place)
  flock.birds[Int(bird.home)]
}

fn answering_at(position: Point) -> Bird {
  after_whistle(bird_at(position, :fern, :straggling), position)
}

test "a straggler hears the whistle from 300 units away, and no further" {
  (gap, hears) = each((0.0, true), (300.0, true), (300.01, false))
  bird = bird_at(point(100.0, 500.0), :fern, :straggling)
  expect after_whistle(bird, point(100.0 + gap, 500.0)).is_answering() == hears
}

test "the whistle is nothing to a bird that's in the flock, going down or landed" {
  loft = each(Loft.fern, Loft.poppy)
  status = each(Status.following, Status.descending(loft), Status.landed(loft))
  bird = bird_at(point(100.0, 500.0), :fern, status)
  expect after_whistle(bird, bird.position) == bird
}

test "a bird that answers comes round to 140 units a second, and gives up after 4 seconds" {
  // The leader is due east, and too far off to be caught.
  scene = Scene {
    layout: open_country,
    leader: Leader { position: point(1300.0, 900.0), heading: 0.0 },
  }

  var bird = answering_at(point(100.0, 900.0))
  bird = stepped(bird, [], scene, 0.0)
  expect distance(bird.velocity, point(140.0 * 3.2 / 30.0, 0.0)) < 0.001

  for _ in 1..120 {
    expect bird.is_answering()
    bird = stepped(bird, [], scene, 0.0)
  }

  expect distance(bird.velocity, point(140.0, 0.0)) < 0.001
  expect bird.status == :straggling and not bird.is_answering()
  expect stepped(bird, [], scene, 0.0).velocity.length() < 131.0
}

test "a bird that answers still shies from the falcon" {
  bird = answering_at(point(100.0, 900.0))
  scene = Scene {
    layout: open_country,
    leader: Leader { position: point(350.0, 900.0), heading: 0.0 },
    falcon: Falcon { position: point(100.0, 920.0), velocity: point(0.0, 0.0) },
  }

  velocity = stepped(bird, [], scene, 0.0).velocity
  expect velocity.x > 14.0 and velocity.y < -20.0
}

test "a bird that has rejoined doesn't answer again if it comes loose" {
  var bird = answering_at(point(100.0, 500.0))
  bird = step_among(bird, [], :valley, leader_at: point(110.0, 500.0))
  expect bird.status == :following
  bird = step_among(bird, [], :valley)
  expect bird.status == :straggling and not bird.is_answering()
}

test "a bird that answers still peels away inside its ring, and can still be lured" {
  (place, divers, loft) = each(
    (Course.valley.layout().place_of(:fern), 0, Loft.fern),
    (point(480.0, 700.0), 10, Loft.poppy),
  )
  bird = answering_at(place)
  after = step_among(bird, divers_around(bird, divers, :poppy), :valley)
  expect bird.is_answering() and after.status == :descending(loft) and not after.is_answering()
}
