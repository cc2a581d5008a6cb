// A layout that a player has made, and the limits that it keeps to.
import math { pi }

import ./layout { Layout }
import ./loft { Loft, by_loft }
import ./map { units_across, units_down }
import ./plane { Point, point }

pub const grid_step = 10
pub const turning_step = 15
pub const least_gap = 240

pub type Coordinate = Int where 0 <= it <= units_across and it % grid_step == 0

// Degrees clockwise from east.
pub type Bearing = Int where 0 <= it < 360 and it % turning_step == 0

// A place on the grid. Its numbers are whole, so that limits and records can go by them exactly.
pub data Spot { x: Coordinate, y: Coordinate }

// A pointer can be dragged off the map, and the nearest spot is then on its edge.
pub fn Spot.nearest(place: Point) -> Spot {
  Spot {
    x: (place.x / F64(grid_step)).round().to_int_clamped(0, units_across / grid_step) * grid_step,
    y: (place.y / F64(grid_step)).round().to_int_clamped(0, units_down / grid_step) * grid_step,
  }
}

pub fn Spot.place(self) -> Point { point(F64(@x), F64(@y)) }

pub fn nearest_bearing(heading: F64) -> Bearing {
  steps = (heading * 180.0 / pi / F64(turning_step)).round().to_int() else panic("not an angle")
  (steps * turning_step).floor_mod(360)
}

// The falcon stands at the center of its circle.
pub type Piece = truck | loft(Loft) | falcon

// The pieces that have to keep their distance from each other.
pub const ground_pieces: [Piece; 7] = [
  :truck, :loft(:poppy), :loft(:marigold), :loft(:fern), :loft(:bluebell), :loft(:thistle),
  :loft(:foxglove),
]

pub table edge_gap(piece: Piece) -> Int {
  :truck   => 100
  :loft(_) => 140
  :falcon  => 250
}

// What a piece was too near.
pub type Obstacle = edge | other(Piece)

// A layout that may break the limits. `lofts` is in the order of `Loft.all`.
pub data Sketch { truck: Spot, bearing: Bearing, lofts: [Spot; 6], falcon: Spot? = none }

// Only a Plan can be flown or saved, so this is the one gate for the maker, links and storage.
pub type Plan { pub readonly sketch: Sketch }
  claim keeps_limits(@sketch)

// The limits of a layout. Their numbers are written out again here, since this checks the code.
pub spec fn keeps_limits(sketch: Sketch) -> Bool {
  is_inside(sketch.truck, 100)
    and (every loft in sketch.lofts { is_inside(loft, 140) and is_clear(loft, sketch.truck) })
    and (every i in 0..6 {
      every j in 0..i { is_clear(sketch.lofts[i], sketch.lofts[j]) }
    })
    and (if sketch.falcon is some(center) { is_inside(center, 250) })
}

spec fn is_inside(spot: Spot, gap: Int) -> Bool {
  gap <= spot.x <= 1400 - gap and gap <= spot.y <= 1000 - gap
}

spec fn is_clear(a: Spot, b: Spot) -> Bool {
  (a.x - b.x) * (a.x - b.x) + (a.y - b.y) * (a.y - b.y) >= 240 * 240
}

pub fn Plan.of(sketch: Sketch) -> Plan? {
  // Every layout that keeps the limits is taken, just as it is.
  claim if keeps_limits(sketch) { result?.sketch == sketch } else { result is none }

  if ground_pieces.any(piece => sketch.obstacle_to(piece) is not none) { return none }
  if sketch.obstacle_to(:falcon) is not none { return none }
  Plan { sketch }
}

// It's none for a falcon that's switched off.
pub fn Sketch.spot_of(self, piece: Piece) -> Spot? {
  match piece {
    :truck => @truck
    :loft(loft) => @lofts[Int(loft)]
    :falcon => @falcon
  }
}

// The same layout with one piece put somewhere else. Putting the falcon down switches it on.
pub fn Sketch.putting(self, piece: Piece, spot: Spot) -> Sketch {
  claim result.bearing == @bearing
  claim every other: Piece {
    result.spot_of(other) == (if other == piece { some(spot) } else { @spot_of(other) })
  }

  var sketch = self
  match piece {
    :truck => sketch.truck = spot
    :loft(loft) => sketch.lofts[Int(loft)] = spot
    :falcon => sketch.falcon = spot
  }

  sketch
}

// What a piece is too near, where it stands: the edge, or else the nearest other piece.
pub fn Sketch.obstacle_to(self, piece: Piece) -> Obstacle? {
  claim (result is none) == match piece {
    :truck => is_inside(@truck, 100) and every loft in @lofts { is_clear(@truck, loft) }
    :loft(loft) => {
      here = @lofts[Int(loft)]
      is_inside(here, 140)
        and is_clear(here, @truck)
        and every i in 0..6 { i == Int(loft) or is_clear(here, @lofts[i]) }
    }
    :falcon => if @falcon is some(center) { is_inside(center, 250) }
  }

  (spot, gap) = (try @spot_of(piece), edge_gap(piece))
  if not (gap <= spot.x <= units_across - gap and gap <= spot.y <= units_down - gap) {
    return :edge
  }

  if piece == :falcon { return none }

  var nearest: Obstacle? = none, least = least_gap * least_gap
  for other in ground_pieces {
    there = @spot_of(other) else continue
    gap_squared = (spot.x - there.x) * (spot.x - there.x) + (spot.y - there.y) * (spot.y - there.y)
    if other != piece and gap_squared < least { (nearest, least) = (:other(other), gap_squared) }
  }

  nearest
}

// Moves a piece, or else leaves it where it was and returns what it was too near.
pub fn Plan.move(edit self, piece: Piece, to: Spot) -> Obstacle? {
  // A move is refused just when it would break a limit, and then nothing changes.
  claim (result is none) == keeps_limits((old @sketch).putting(piece, to))
  claim @sketch == (if result is none { (old @sketch).putting(piece, to) } else { old @sketch })

  moved = @sketch.putting(piece, to)
  if moved.obstacle_to(piece) is some(obstacle) { return obstacle }
  @sketch = moved
  none
}

// Turns the truck by some steps, to the right if they're positive.
pub fn Plan.turn_truck(edit self, steps: i8) {
  @sketch.bearing = (@sketch.bearing + Int(steps) * turning_step).floor_mod(360)
}

pub fn Plan.switch_falcon_off(edit self) { @sketch.falcon = none }

pub fn Sketch.layout(self) -> Layout {
  Layout {
    truck: @truck.place(),
    heading: F64(@bearing) * pi / 180.0,
    lofts: by_loft(loft => @lofts[Int(loft)].place()),
    falcon: @falcon?.place(),
  }
}

// The nearest sketch to a layout, whose truck may face any way.
pub fn Sketch.of_layout(layout: Layout) -> Sketch {
  Sketch {
    truck: Spot.nearest(layout.truck),
    bearing: nearest_bearing(layout.heading),
    lofts: by_loft(loft => Spot.nearest(layout.place_of(loft))),
    falcon: layout.falcon.map(center => Spot.nearest(center)),
  }
}
