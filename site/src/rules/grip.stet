// Which piece a pointer takes hold of.
import ./falcon { beat_radius }
import ./plan { Piece, Sketch, ground_pieces }
import ./plane { Point, distance }
import ./senses { sight_range }

// A loft or the truck can be taken anywhere in a ring's width of it, and the falcon by its circle
// or its center. `reach` is how far a pointer may miss by. A loft that stands on the center keeps
// it, since the falcon still has its circle.
pub fn piece_at(sketch: Sketch, place: Point, reach: F64) -> Piece? {
  if ground_piece_within(sketch, place, reach) is some(piece) { return piece }
  if sketch.falcon is some(center) {
    gap = distance(center.place(), place)
    if gap <= reach or (gap - beat_radius).abs() <= reach { return :falcon }
  }

  ground_piece_within(sketch, place, sight_range)
}

fn ground_piece_within(sketch: Sketch, place: Point, range: F64) -> Piece? {
  ground_pieces.first_where(
    piece => sketch.spot_of(piece) is some(spot) and distance(spot.place(), place) <= range
  )
}
