// Where the birds at a loft sit.
import ../rules/plane { Point, point }

const birds_to_a_perch = 12

// `place` is measured from the loft, and `radius` is that of the bird's body.
pub data Seat { place: Point, radius: F64 }

pub fn seats_for(birds: Size) -> List<Seat> {
  List.filled_by(birds, seat => {
    (row, column) = (seat / birds_to_a_perch, seat % birds_to_a_perch)
    Seat { place: point(F64(column) * 8.0 - 44.0, 27.0 + F64(row) * 10.0), radius: 3.4 }
  })
}
