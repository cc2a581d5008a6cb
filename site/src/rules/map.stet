// The size of the map, and its edges.
import ./plane { Point, point }

// The maker counts in whole units, and a race in fractions of one.
pub const units_across = 1400
pub const units_down = 1000

pub const map_width = F64(units_across)
pub const map_height = F64(units_down)
pub const map_center = point(map_width / 2.0, map_height / 2.0)

pub fn is_on_map(place: Point) -> Bool {
  0.0 <= place.x <= map_width and 0.0 <= place.y <= map_height
}

pub fn nearest_on_map(place: Point) -> Point {
  point(place.x.clamp(0.0, map_width), place.y.clamp(0.0, map_height))
}
