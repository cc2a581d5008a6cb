// All two hundred birds. No other file can change one, so the claims here hold for the whole page.
import random

import ./bird { Bird }
import ./choice { Senses, choose }
import ./flight { wanted_velocity }
import ./layout { Layout }
import ./leader { cruising_speed }
import ./loft { Loft, flock_size }
import ./plane { Point, direction, distance, point }
import ./promises { keeps_promises }
import ./scene { Scene }
import ./senses { look_around, sense }
import ./whistle { earshot, longest_answer }

// The flock's length, over the square root of the number of birds in it.
const stretch = 16.0

pub type Flock { pub readonly birds: List<Bird> }
  claim @birds.size == 200
  // Each loft has its share of them, which is the second number in "30 of 34" on the final map.
  claim every loft: Loft { @birds.count(bird => bird.home == loft) == loft.birds }

// The birds as they burst from the truck. They're the same birds in every race.
pub fn Flock.new(layout: Layout) -> Flock {
  claim every bird in result.birds { bird.status == :following }

  var rng = random.new(1), birds = List<Bird>()
  for number in 0..flock_size {
    invariant every loft: Loft {
      birds.count(bird => bird.home == loft) == (number + 5 - Int(loft)) / 6
    }

    birds.push(Bird {
      home: Loft.all[number % Loft.all.size],
      position: layout.truck + point(rng.float() - 0.5, rng.float() - 0.5) * 56.0,
      velocity: direction(layout.heading + (rng.float() - 0.5) * 0.6) * cruising_speed,
      keenness: 0.16 + 0.2 * rng.float(),
      rank: rng.float(),
    })
  }

  Flock { birds }
}

// Only a straggler can hear it, since a bird that has begun to go down is never called back.
pub fn Flock.hear_whistle(edit self, place: Point) {
  @birds = @birds.map(bird => {
    hears = bird.status == :straggling and distance(bird.position, place) <= earshot
    if hears { Bird { ..bird, steps_to_answer: longest_answer } } else { bird }
  })
}

// Every bird decides by where the others were before any of them moved.
pub fn Flock.step(edit self, scene: Scene) {
  claim keeps_promises(old @birds, @birds, scene.leader, scene.layout)

  length = stretch * F64(@birds.count(bird => bird.status == :following)).sqrt()
  @birds = @birds.map(bird => stepped(bird, @birds, scene, length))
}

fn stepped(bird: Bird, birds: [Bird], scene: Scene, length: F64) -> Bird {
  if bird.has_landed() { return bird }
  around = look_around(bird, birds, scene.leader)
  senses = sense(bird, around, scene.layout)
  var next = Bird { ..bird, status: choose(bird.status, bird.home, senses) }
  next.fly(wanted_velocity(next, around, senses, scene, length))
  if next.is_answering() {
    next.steps_to_answer = if next.status == :straggling { next.steps_to_answer - 1 } else { 0 }
  }

  next
}
