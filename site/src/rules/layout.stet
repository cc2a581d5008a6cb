// Where the truck, the lofts and any falcon stand on the map.
import ./loft { Loft }
import ./plane { Point }

// `heading` is the way that the birds leave the truck, and `lofts` is in the order of `Loft.all`.
// `falcon` is the center of the falcon's circle, on a course that has one.
pub data Layout { truck: Point, heading: F64, lofts: [Point; 6], falcon: Point? = none }

pub fn Layout.place_of(self, loft: Loft) -> Point { @lofts[Int(loft)] }
