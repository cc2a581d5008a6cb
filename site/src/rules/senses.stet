// What a bird notices: who is around it, and how hard they and its home each pull.
import ./bird { Bird }
import ./choice { Lure, Senses }
import ./layout { Layout }
import ./leader { Leader, cruising_speed }
import ./loft { Loft }
import ./plane { Point, direction, distance, nearness, point }

// A bird sees its loft from this far away. The page draws it as a ring.
pub const sight_range = 120.0

const neighbor_range = 70.0
const crowding_range = 23.0

// The leader counts as this many neighbors, and is noticed from further off.
const leader_weight = 7.0
const leader_range = 130.0

// This many close neighbors, all going the leader's way, pull half as hard as a whole flock.
const half_a_flock = 1.6

// A bird that's dropping out loosens the flock by this share of what one that flies astray does.
const distraction = 0.5

// The sight of home pulls harder than any flock can.
const pull_in_sight = 1.0

// Home's pull begins to grow this far outside that ring, and has grown by this much at the ring.
const familiar_range = 150.0
const familiar_pull = 0.2

// How hard one bird that's going down pulls on a straggler right beside it.
const lure_of_a_bird = 0.6
const lure_range = 85.0

// A lure passes from bird to bird, but no further than this from its loft. Otherwise a chain of
// stragglers would carry it out into open country.
pub const lure_reach = 1.5 * sight_range

pub const landing_range = 14.0

// The birds around one bird. Each counts for more the nearer it is.
pub data Neighborhood {
  // All that are in the flock or dropping out of it, and those that are going the leader's way.
  company: F64 = 0.0,
  agreement: F64 = 0.0,
  // The sum of the velocities of those in the flock.
  flow: Point = point(0.0, 0.0),
  // A push away from those that are too close.
  crowding: Point = point(0.0, 0.0),
  // Those that are going down to each loft.
  descending: [F64; 6] = [0.0; 6],
}

// No more neighbors agree than there are, and they're too few for rounding to lose `half_a_flock`
// beside them. A bird adds at most 1, and the 2 here leaves room for rounding.
spec fn are_bounded(agreement: F64, company: F64, birds: Size) -> Bool {
  company.is_nan()
    or (not (agreement > company) and 0.0 <= company <= leader_weight + 2.0 * F64(birds))
}

pub fn look_around(bird: Bird, birds: [Bird], leader: Leader) -> Neighborhood {
  claim if birds.size <= 200 { are_bounded(result.agreement, result.company, birds.size) }

  // Only a bird that's going down to a loft draws others toward it.
  claim every loft: Loft {
    result.descending[Int(loft)] == 0.0 or any other in birds { other.status == :descending(loft) }
  }

  ahead = direction(leader.heading)
  lead = leader_weight * nearness(distance(bird.position, leader.position), leader_range)
  var around = Neighborhood { company: lead, agreement: lead, flow: leader.velocity() * lead }
  for seen, other in birds {
    invariant if birds.size <= 200 { are_bounded(around.agreement, around.company, seen) }
    invariant every loft: Loft {
      around.descending[Int(loft)] == 0.0 or any one in birds { one.status == :descending(loft) }
    }

    // This runs for every pair of birds, so it does the cheap test first.
    (dx, dy) = (bird.position.x - other.position.x, bird.position.y - other.position.y)
    gap_squared = dx * dx + dy * dy
    if 0.0 < gap_squared < lure_range * lure_range and not other.has_landed() {
      gap = gap_squared.sqrt()
      around.notice(other, gap, ahead)
      if gap < crowding_range {
        around.crowding += point(dx, dy) * (nearness(gap, crowding_range) / gap)
      }
    }
  }

  around
}

fn Neighborhood.notice(edit self, other: Bird, gap: F64, ahead: Point) {
  claim every seen in 0..200 {
    if gap >= 0.0 and are_bounded(old @agreement, old @company, seen) {
      are_bounded(@agreement, @company, seen + 1)
    }
  }

  weight = nearness(gap, neighbor_range)
  if other.status == :following {
    alignment = (0.15 + 0.85 * other.velocity.dot(ahead) / cruising_speed).clamp(0.0, 1.0)
    @company += weight
    @agreement += weight * alignment
    @flow += other.velocity * weight
  } else if other.status is :descending(loft) {
    @company += weight * distraction
    @descending[Int(loft)] += nearness(gap, lure_range)
  }
}

// The flock's pull is weak where it's thin, where it hasn't yet come round a sharp turn, and where
// birds are dropping out of it.
fn Neighborhood.pull(self) -> F64 { @agreement / (@company + half_a_flock) }

// The strongest pull toward a strange loft that's in reach.
fn strongest_lure(bird: Bird, around: Neighborhood, layout: Layout) -> Lure? {
  var strongest: Lure? = none
  for loft in Loft.all {
    pull = around.descending[Int(loft)] * lure_of_a_bird
    can_lure = loft != bird.home and distance(bird.position, layout.place_of(loft)) <= lure_reach
    if can_lure and pull > (strongest?.pull else 0.0) { strongest = Lure { loft, pull } }
  }

  strongest
}

fn home_pull(bird: Bird, gap: F64) -> F64 {
  if gap <= sight_range { return pull_in_sight }
  bird.keenness + familiar_pull * nearness(gap - sight_range, familiar_range)
}

pub fn sense(bird: Bird, around: Neighborhood, layout: Layout) -> Senses {
  // A bird sees home from inside its ring, and there home pulls with its full strength of 1.
  claim result.sees_home == (distance(bird.position, layout.place_of(bird.home)) <= sight_range)
  claim if result.sees_home { result.home_pull == 1.0 }

  // No flock pulls as hard as that.
  claim if are_bounded(around.agreement, around.company, 200) { not (result.neighbor_pull >= 1.0) }

  // A lure is always to a strange loft, and one that birds nearby are going down to.
  claim if result.lure is some(lure) { lure.loft != bird.home }
  claim if result.lure is some(lure) { around.descending[Int(lure.loft)] != 0.0 }

  // It reaches 180 units from its loft, and doesn't fade on the way.
  claim if result.lure is some(lure) {
    distance(bird.position, layout.place_of(lure.loft)) <= 180.0
      and lure.pull == around.descending[Int(lure.loft)] * lure_of_a_bird
  }

  // No strange loft in reach pulls harder, so one that's out of reach hides nothing.
  claim every loft: Loft {
    if loft != bird.home and distance(bird.position, layout.place_of(loft)) <= 180.0 {
      not (around.descending[Int(loft)] * lure_of_a_bird > (result.lure?.pull else 0.0))
    }
  }

  gap = distance(bird.position, layout.place_of(bird.home))
  Senses {
    home_pull: home_pull(bird, gap),
    neighbor_pull: around.pull(),
    sees_home: gap <= sight_range,
    lure: strongest_lure(bird, around, layout),
    is_at_landing: bird.status is :descending(loft)
      and distance(bird.position, layout.place_of(loft)) <= landing_range,
  }
}
