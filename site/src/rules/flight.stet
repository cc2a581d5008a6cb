// Where a bird wants to fly, given what it's doing and what it has noticed.
import ./bird { Bird }
import ./choice { Senses }
import ./leader { Leader, cruising_speed }
import ./map { nearest_on_map }
import ./plane { Point, distance, point, toward }
import ./scene { Scene }
import ./senses { Neighborhood }

// The fastest that a bird edges away from a crowd. Any more would fling birds from the truck.
const elbowing_speed = 30.0

// How much of home's pull shows in a follower's heading. It sorts the flock by color as it flies.
const homeward_lean = 0.6

// A straggler wheels round to get its bearings, and drifts home too slowly to be relied on.
const wheeling_speed = 46.0
const homeward_drift = 1.2

// One that's answering the whistle flies fast enough to overtake the flock.
const answering_speed = 140.0

// A bird that's carried off the map makes back for it, faster by this much for each unit that it's
// out. Otherwise it would circle where the player can't see it.
const returning_rate = 3.0

// `length` is how far the flock stretches behind the leader.
pub fn wanted_velocity(
  bird: Bird,
  around: Neighborhood,
  senses: Senses,
  scene: Scene,
  length: F64,
) -> Point {
  (leader, layout) = (scene.leader, scene.layout)
  homeward = toward(bird.position, layout.place_of(bird.home))
  elbowing = around.crowding * (elbowing_speed / max(1.0, around.crowding.length()))
  returning = (nearest_on_map(bird.position) - bird.position) * returning_rate
  dodging = elbowing + returning + (scene.falcon?.scare(bird.position) else point(0.0, 0.0))
  match bird.status {
    :following => {
      flockward =
        toward(bird.position, leader.position) * 0.75 + around.flow.normalize_or_zero() * 0.25
      balance = flockward * senses.neighbor_pull + homeward * (senses.home_pull * homeward_lean)
      balance.normalize_or_zero() * pace(bird, leader, length) + dodging
    }
    :straggling if bird.is_answering() =>
      toward(bird.position, leader.position) * answering_speed + dodging
    :straggling => wheel(bird) + homeward * homeward_drift + dodging
    :descending(loft) => glide(bird.position, layout.place_of(loft))
    :landed(_) => point(0.0, 0.0)
  }
}

// A follower hurries or hangs back to keep its place in the flock.
fn pace(bird: Bird, leader: Leader, length: F64) -> F64 {
  lag = distance(bird.position, leader.position) - (30.0 + bird.rank * length)
  cruising_speed * (1.0 + (lag / 90.0).clamp(-0.25, 0.5))
}

fn wheel(bird: Bird) -> Point {
  (bird.velocity + bird.velocity.perpendicular() * 0.55).normalize_or_zero() * wheeling_speed
}

fn glide(from: Point, to: Point) -> Point {
  toward(from, to) * min(cruising_speed, 26.0 + distance(from, to) * 0.5)
}
