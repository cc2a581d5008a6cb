// Where the birds at a loft sit.
import ../rules/plane { Point, point }

const birds_to_a_perch = 12

// `place` is measured from the loft, and `radius` is that of the bird's body.
pub data Seat { place: Point, radius: F64 }

// Six full perches are all that's sure to fit on the screen, so a larger crowd is drawn smaller.
pub fn seats_for(birds: Size) -> List<Seat> {
  var columns = birds_to_a_perch
  while columns * (columns / 2) < birds { columns += 2 }
  scale = F64(birds_to_a_perch) / F64(columns)
  List.filled_by(birds, seat => {
    (row, column) = (seat / columns, seat % columns)
    Seat {
      place: point(-44.0, 27.0) + point(F64(column) * 8.0, F64(row) * 10.0) * scale,
      radius: 3.4 * scale,
    }
  })
}
