// Deals a layout at random.
import random { Rng }

import ./loft { by_loft }
import ./map { map_center }
import ./plan { Piece, Plan, Sketch, Spot, edge_gap, nearest_bearing }
import ./plane { angle_of, point }

// About one deal in a hundred keeps the limits, so it deals until one does.
pub fn surprise(falcon_from: Plan, edit rng: Rng) -> Plan {
  claim result.sketch.falcon == falcon_from.sketch.falcon

  loop {
    truck = spot_for(:truck, edit rng)
    dealt = Plan.of(Sketch {
      truck,
      // A truck that faced the edge would scatter the flock before the player could steer.
      bearing: nearest_bearing(angle_of(map_center - truck.place()) + rng.float() - 0.5),
      lofts: by_loft(loft => spot_for(:loft(loft), edit rng)),
      falcon: falcon_from.sketch.falcon,
    })

    if dealt is some(plan) { return plan }
  }
}

// Any spot that's far enough from the edge for this piece.
fn spot_for(piece: Piece, edit rng: Rng) -> Spot {
  gap = F64(edge_gap(piece))
  Spot.nearest(point(gap, gap) + (map_center - gap) * point(rng.float(), rng.float()) * 2.0)
}
