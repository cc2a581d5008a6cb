// A falcon that circles over a course. It takes no birds, but those that it passes swerve away.
// That weakens their neighbors' pull, so they come loose by the same rule as in a hard turn.
import math { pi }

import ./plane { Point, direction, distance, nearness, toward }

pub const beat_radius = 250.0
pub const fear_range = 95.0

// From here, on the moor, it meets a flock that flies straight out from the truck.
const starting_angle = pi / 4.0

const falcon_speed = 105.0
const fleeing_speed = 260.0

pub data Falcon { position: Point, velocity: Point }

// It keeps to its circle at a steady speed, so that a player can time a crossing.
pub fn Falcon.at(beat_center: Point, seconds: F64) -> Falcon {
  outward = direction(starting_angle + seconds * falcon_speed / beat_radius)
  Falcon {
    position: beat_center + outward * beat_radius,
    velocity: outward.perpendicular() * falcon_speed,
  }
}

// The velocity that fright adds to a bird at this place.
pub fn Falcon.scare(self, place: Point) -> Point {
  toward(@position, place) * (fleeing_speed * nearness(distance(@position, place), fear_range))
}
