// Deals a layout at random.
import random { Rng }

import ./course { map_center }
import ./loft { by_loft }
import ./plan { Plan, Sketch, Spot, nearest_bearing }
import ./plane { angle_of, point }

// About one deal in a hundred keeps the limits, so it deals until one does.
pub fn surprise(falcon_from: Plan, edit rng: Rng) -> Plan {
  claim result.sketch.falcon == falcon_from.sketch.falcon

  loop {
    truck = spot_within(100.0, edit rng)
    dealt = Plan.of(Sketch {
      truck,
      // A truck that faced the edge would scatter the flock before the player could steer.
      bearing: nearest_bearing(angle_of(map_center - truck.place()) + rng.float() - 0.5),
      lofts: by_loft(_ => spot_within(140.0, edit rng)),
      falcon: falcon_from.sketch.falcon,
    })

    if dealt is some(plan) { return plan }
  }
}

fn spot_within(gap: F64, edit rng: Rng) -> Spot {
  Spot.nearest(point(gap, gap) + (map_center - gap) * point(rng.float(), rng.float()) * 2.0)
}
