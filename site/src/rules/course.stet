// The country that a race is flown over.
import ./loft { Loft }
import ./plane { Point, point }

pub const map_width = 1400.0
pub const map_height = 1000.0
pub const map_center = point(map_width / 2.0, map_height / 2.0)

// A bird sees its loft from this far away. The page draws it as a ring.
pub const sight_range = 120.0

pub table Course | title: Str        | blurb: Str {
  valley         | "The Long Valley" | "Wide, easy bends."
}

// `heading` is the way that the birds leave the truck, and `lofts` is in the order of `Loft.all`.
pub data Layout { truck: Point, heading: F64, lofts: [Point; 6] }

pub fn Layout.place_of(self, loft: Loft) -> Point { @lofts[Int(loft)] }

pub fn Course.layout(self) -> Layout {
  match self {
    :valley => valley
  }
}

// A good line round the course.
pub fn Course.marks(self) -> List<Point> {
  match self {
    :valley => [
      point(550.0, 780.0), point(900.0, 720.0), point(1170.0, 600.0), point(1260.0, 380.0),
      point(930.0, 220.0), point(700.0, 390.0), point(220.0, 400.0),
    ]
  }
}

pub fn is_on_map(place: Point) -> Bool {
  0.0 <= place.x <= map_width and 0.0 <= place.y <= map_height
}

pub fn nearest_on_map(place: Point) -> Point {
  point(place.x.clamp(0.0, map_width), place.y.clamp(0.0, map_height))
}

const valley = Layout {
  truck: point(110.0, 800.0),
  heading: -0.15,
  lofts: [
    point(480.0, 850.0), point(880.0, 660.0), point(1260.0, 590.0),
    point(1020.0, 150.0), point(620.0, 360.0), point(230.0, 200.0),
  ],
}
