import math { pi }

import ./choice { Status }
import ./course { Course }

const valley = Course.valley.layout()
const far_leader = Leader { position: point(500.0, 500.0), heading: 0.0 }

fn eastbound(x: F64, y: F64, status: Status = :following) -> Bird {
  Bird { home: :fern, status, position: point(x, y), velocity: point(80.0, 0.0) }
}

// What a bird at (100, 500) senses among these others. Its home is far off, and every other loft is
// near enough to lure it.
fn among(others: [Bird], leader: Leader = far_leader) -> Senses {
  bird = eastbound(100.0, 500.0)
  var lofts = [point(100.0, 650.0); 6]
  lofts[Int(bird.home)] = valley.place_of(bird.home)
  sense(bird, look_around(bird, others, leader), Layout { ..valley, lofts })
}

test "a bird alone feels only its home" {
  senses = among([eastbound(100.0, 500.0)])
  expect senses.neighbor_pull == 0.0 and senses.home_pull == 0.3 and senses.lure is none
}

test "neighbors pull only while they're going the leader's way" {
  // Each counts as 0.8 of a neighbor, so together they're half a flock.
  pair = [eastbound(114.0, 500.0), eastbound(100.0, 514.0)]
  expect among(pair).neighbor_pull.is_near(0.5, 0.0001)
  expect among(pair, leader: Leader { ..far_leader, heading: pi / 2.0 }).neighbor_pull < 0.2
}

test "stragglers and birds that have landed don't pull" {
  status = each(Status.straggling, Status.landed(:poppy))
  senses = among([eastbound(114.0, 500.0, status: status)])
  expect senses.neighbor_pull == 0.0 and senses.lure is none
}

test "a bird that's going down loosens the flock, and lures toward its loft" {
  diver = eastbound(86.0, 500.0, status: :descending(:poppy))
  senses = among([eastbound(114.0, 500.0), eastbound(100.0, 514.0), diver])
  expect senses.neighbor_pull.is_near(1.6 / 3.6, 0.0001)
  expect senses.lure?.loft == :poppy
}

test "inside its ring, home outpulls the tightest flock" {
  home = valley.place_of(:fern)
  crowd = List.filled(199, eastbound(home.x - 120.0, home.y))
  gap = each(119.0, 121.0)
  bird = eastbound(home.x - gap, home.y)
  senses = sense(bird, look_around(bird, crowd, far_leader), valley)
  expect (senses.home_pull > senses.neighbor_pull) == (gap == 119.0)
}

test "a bird has reached the loft that it's going down to when it's within 14 units" {
  (loft, gap) = (each(Loft.fern, Loft.poppy), each(13.9, 14.1))
  poppy = point(480.0, 850.0)
  bird = eastbound(poppy.x, poppy.y - gap, status: :descending(loft))
  expect sense(bird, Neighborhood {}, valley).is_at_landing == (loft == :poppy and gap == 13.9)
}

test "home pulls harder over the last 150 units before its ring" {
  home = valley.place_of(:fern)
  pulls = [400.0, 270.0, 195.0, 120.0].map(
    gap => sense(eastbound(home.x - gap, home.y), Neighborhood {}, valley).home_pull.round_to(3)
  )
  expect pulls == [0.3, 0.3, 0.4, 1.0]
}

test "a straggler is lured to where most of the birds near it are going" {
  (many, few) = each((Loft.poppy, Loft.thistle), (Loft.thistle, Loft.poppy))
  divers = [few, many, many].map(loft => eastbound(117.0, 500.0, status: :descending(loft)))
  lure = among(divers).lure else panic("no lure")
  expect lure.loft == many and lure.pull.is_near(2.0 * 0.8 * 0.6, 0.0001)
}
