// How the map is fitted to the screen. On a tall screen it's turned, so that east is up.
import ./rules/map { map_center, map_height, map_width }
import ./rules/plane { Point, point }

// A little country shows beyond the map's edge, since birds swing out past it in a turn.
const margin = 20.0

// This much country is left beyond a place that has to show, for whatever is drawn there.
const clearance = 12.0

// A loft's name and its perches reach no further than this from it, at a figure's scale.
const loft_reach = 86.0

// The size is in CSS pixels, each of which is `pixel_ratio` of the screen's own across.
pub data Viewport {
  width: F64,
  height: F64,
  pixel_ratio: F64 = 1.0,
  // The size of the country that has to show, around the map's center.
  span: Point = point(map_width + 2.0 * margin, map_height + 2.0 * margin),
}

// The same screen, drawn back from the map just as far as it takes to show all these places.
pub fn Viewport.showing(self, places: [Point]) -> Viewport {
  var span = @span
  for place in places {
    offset = place - map_center
    span.x = max(span.x, 2.0 * (offset.x.abs() + clearance))
    span.y = max(span.y, 2.0 * (offset.y.abs() + clearance))
  }

  Viewport { ..self, span }
}

pub fn Viewport.is_turned(self) -> Bool { @height > @width }

// The number of CSS pixels to one unit of the map.
pub fn Viewport.scale(self) -> F64 {
  (long_side, short_side) = (max(@width, @height), min(@width, @height))
  min(long_side / @span.x, short_side / @span.y)
}

// Birds, lofts and names shrink less than the map does, so that they can be made out on a phone.
pub fn Viewport.figure_scale(self) -> F64 { max(@scale(), 0.4 + @scale() / 2.0) }

// On a small screen, a loft near the edge is drawn smaller, so that its name and its perches fit.
pub fn Viewport.loft_scale(self, place: Point) -> F64 {
  pixel = @to_screen(place)
  room = min(min(pixel.x, @width - pixel.x), min(pixel.y, @height - pixel.y))
  min(@figure_scale(), room / loft_reach)
}

// The way that a direction on the map points on the screen.
pub fn Viewport.turn(self, vector: Point) -> Point {
  if @is_turned() { point(vector.y, -vector.x) } else { vector }
}

// The way that a direction on the screen points on the map.
pub fn Viewport.turn_back(self, vector: Point) -> Point {
  if @is_turned() { point(-vector.y, vector.x) } else { vector }
}

pub fn Viewport.to_screen(self, place: Point) -> Point {
  point(@width, @height) / 2.0 + @turn(place - map_center) * @scale()
}

pub fn Viewport.to_map(self, pixel: Point) -> Point {
  map_center + @turn_back((pixel - point(@width, @height) / 2.0) / @scale())
}
