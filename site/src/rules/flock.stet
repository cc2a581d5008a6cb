// All two hundred birds. No other file can change one, so the claims here hold for the whole page.
import random

import ./bird { Bird }
import ./choice { Senses, choose }
import ./course { Layout, sight_range }
import ./flight { wanted_velocity }
import ./leader { cruising_speed }
import ./loft { Loft, flock_size }
import ./plane { Point, direction, distance, point }
import ./scene { Scene }
import ./senses { landing_range, look_around, sense }
import ./whistle { earshot, longest_answer }

// The flock's length, over the square root of the number of birds in it.
const stretch = 16.0

pub type Flock { pub readonly birds: List<Bird> }
  claim @birds.size == 200
  // Each loft has its share of them, which is the second number in "30 of 34" on the final map.
  claim every loft: Loft { @birds.count(bird => bird.home == loft) == loft.birds }

// The birds as they burst from the truck. They're the same birds in every race.
pub fn Flock.new(layout: Layout) -> Flock {
  claim every bird in result.birds { bird.status == :following }

  var rng = random.new(1), birds = List<Bird>()
  for number in 0..flock_size {
    invariant every loft: Loft {
      birds.count(bird => bird.home == loft) == (number + 5 - Int(loft)) / 6
    }

    birds.push(Bird {
      home: Loft.all[number % Loft.all.size],
      position: layout.truck + point(rng.float() - 0.5, rng.float() - 0.5) * 56.0,
      velocity: direction(layout.heading + (rng.float() - 0.5) * 0.6) * cruising_speed,
      keenness: 0.16 + 0.2 * rng.float(),
      rank: rng.float(),
    })
  }

  Flock { birds }
}

// Only a straggler can hear it, since a bird that has begun to go down is never called back.
pub fn Flock.hear_whistle(edit self, place: Point) {
  @birds = @birds.map(bird => {
    hears = bird.status == :straggling and distance(bird.position, place) <= earshot
    if hears { Bird { ..bird, steps_to_answer: longest_answer } } else { bird }
  })
}

// Every bird decides by where the others were before any of them moved.
pub fn Flock.step(edit self, scene: Scene) {
  // A bird leaves the flock exactly when home pulls harder than its neighbors do.
  claim every i, bird in old @birds {
    senses = sense(bird, look_around(bird, old @birds, scene.leader), scene.layout)
    if bird.status == :following {
      (@birds[i].status != :following) == (senses.home_pull > senses.neighbor_pull)
    }
  }

  // A bird peels away to its loft exactly when it's in the ring, however tight the flock is. That
  // no pull is ever NaN is only tested.
  claim every i, bird in old @birds {
    senses = sense(bird, look_around(bird, old @birds, scene.leader), scene.layout)
    is_in_ring = distance(bird.position, scene.layout.place_of(bird.home)) <= sight_range
    if bird.status is :following | :straggling and not senses.neighbor_pull.is_nan() {
      (@birds[i].status == :descending(bird.home)) == is_in_ring
    }
  }

  // A bird that has landed never takes off again, or moves at all.
  claim every i, bird in old @birds {
    if bird.status is :landed(_) { identical(@birds[i], bird) }
  }

  // A bird that has begun to go down to a loft keeps on, and lands once it's there.
  claim every i, bird in old @birds {
    if bird.status is :descending(loft) {
      is_there = distance(bird.position, scene.layout.place_of(loft)) <= landing_range
      @birds[i].status == (if is_there { :landed(loft) } else { bird.status })
    }
  }

  // No bird lands at a loft that it hasn't flown to.
  claim every i, bird in old @birds {
    if @birds[i].status is :landed(loft) and bird.status is not :landed(_) {
      distance(bird.position, scene.layout.place_of(loft)) <= landing_range
    }
  }

  // A bird in the flock is safe: its next step can't take it down to a strange loft.
  claim every i, bird in old @birds {
    if bird.status == :following {
      @birds[i].status is :following | :straggling or @birds[i].status == :descending(bird.home)
    }
  }

  // A straggler leaves the air for a strange loft only by a lure that pulls harder than home.
  claim every i, bird in old @birds {
    senses = sense(bird, look_around(bird, old @birds, scene.leader), scene.layout)
    if bird.status == :straggling {
      match @birds[i].status {
        :descending(loft) if loft != bird.home =>
          senses.lure is some(lure) and lure.loft == loft and lure.pull > senses.home_pull
        :landed(_) => false
        else => true
      }
    }
  }

  // No bird goes down to a strange loft unless one was already on its way down there.
  claim every i, bird in old @birds {
    if @birds[i].status is :descending(loft) and loft != bird.home {
      any other in old @birds { other.status == :descending(loft) }
    }
  }

  // No bird starts down to a strange loft from more than 180 units away from it.
  claim every i, bird in old @birds {
    after = @birds[i].status
    if after is :descending(loft) and loft != bird.home and after != bird.status {
      distance(bird.position, scene.layout.place_of(loft)) <= 180.0
    }
  }

  // Outside its ring, a straggler is gathered exactly when the flock pulls clearly harder than
  // home.
  claim every i, bird in old @birds {
    senses = sense(bird, look_around(bird, old @birds, scene.leader), scene.layout)
    if bird.status == :straggling and not senses.sees_home {
      (@birds[i].status == :following) == (senses.neighbor_pull > senses.home_pull + 0.2)
    }
  }

  // No bird changes its home.
  claim every i, bird in old @birds { @birds[i].home == bird.home }

  length = stretch * F64(@birds.count(bird => bird.status == :following)).sqrt()
  @birds = @birds.map(bird => stepped(bird, @birds, scene, length))
}

fn stepped(bird: Bird, birds: [Bird], scene: Scene, length: F64) -> Bird {
  if bird.has_landed() { return bird }
  around = look_around(bird, birds, scene.leader)
  senses = sense(bird, around, scene.layout)
  var next = Bird { ..bird, status: choose(bird.status, bird.home, senses) }
  next.fly(wanted_velocity(next, around, senses, scene, length))
  if next.is_answering() {
    next.steps_to_answer = if next.status == :straggling { next.steps_to_answer - 1 } else { 0 }
  }

  next
}
