// The bird that the player steers. It flies at one speed, and can only bank left or right.
import ./map { is_on_map, map_center, nearest_on_map }
import ./plane { Point, angle_of, direction, distance, turn_between }

// The world moves in equal steps, so that a race is the same on every screen.
pub const steps_a_second = 30
pub const step_seconds = 1.0 / F64(steps_a_second)

pub const cruising_speed = 80.0

// These are radians a second at full bank, and how much the bank can change in a second.
const hardest_turn = 1.6
const roll_rate = 2.4

// A whole flock can follow a quarter turn at this bank.
pub const gentle_bank = 0.3

// A target this many radians off the leader's heading, or more, asks for full bank.
const full_bank_angle = 1.7

// A target nearer than this counts for less, or the leader would jerk as it flew through it.
const near_target = 60.0

// When the map's edge is this near ahead, the leader turns back by itself.
const edge_warning = 90.0
const returning_bank = 0.55

pub type Steering = straight | bank(F64) | toward(Point)

// `bank` runs from -1, which is the hardest left turn, to 1.
pub data Leader { position: Point, heading: F64, bank: F64 = 0.0 }

pub fn Leader.velocity(self) -> Point { direction(@heading) * cruising_speed }

pub fn Leader.step(edit self, steering: Steering) {
  roll = roll_rate * step_seconds
  @bank += (@wanted_bank(steering) - @bank).clamp(-roll, roll)
  @heading += @bank * hardest_turn * step_seconds

  // A corner can leave no room to turn in, and then the leader slides along the edge.
  @position = nearest_on_map(@position + @velocity() * step_seconds)
}

fn Leader.wanted_bank(self, steering: Steering) -> F64 {
  if not is_on_map(@position + direction(@heading) * edge_warning) {
    return @bank_toward(map_center).clamp(-returning_bank, returning_bank)
  }

  match steering {
    :straight => 0.0
    :bank(bank) => bank.clamp(-1.0, 1.0)
    :toward(target) => @bank_toward(target)
  }
}

pub fn Leader.bank_toward(self, target: Point) -> F64 {
  turn = turn_between(@heading, angle_of(target - @position))
  (turn / full_bank_angle).clamp(-1.0, 1.0) * min(1.0, distance(@position, target) / near_target)
}

// Where the leader will be after each of the next steps, if the steering stays as it is.
pub fn Leader.path_ahead(self, steering: Steering, steps: Size) -> List<Leader> {
  var future = self, path = List<Leader>()
  for _ in 0..steps {
    future.step(steering)
    path.push(future)
  }

  path
}
