// The pieces of a course that's being made.
import browser

import ../rules/falcon { Falcon, beat_radius }
import ../rules/map { map_height, map_width }
import ../rules/plan { Obstacle, Piece, Sketch, edge_gap, least_gap }
import ../rules/plane { Point, direction, point }
import ../viewport { Viewport }
import ./birds { falcon_brown, paint_falcon }
import ./landmarks { paint_landmarks }
import ./pen { Pen, alarm, fill_disc, ink, stroke_line, stroke_ring, use_map }

pub fn paint_board(pen: Pen, viewport: Viewport, sketch: Sketch, chosen: Piece) {
  layout = sketch.layout()
  if layout.falcon is some(center) { paint_beat(pen, viewport, center) }
  paint_landmarks(pen, viewport, layout)
  use_map(pen, viewport)
  paint_arrow(pen, layout.truck, direction(layout.heading))

  place = sketch.spot_of(chosen)?.place() else return
  obstacle = sketch.obstacle_to(chosen)
  if obstacle is some(near) { paint_barred(pen, sketch, chosen, near) }
  radius = if chosen == :falcon { beat_radius } else { 112.0 }
  stroke_ring(pen, place, radius, if obstacle is none { ink } else { alarm }, 4.0)
}

// Shades the ground that a piece has to be taken out of.
fn paint_barred(pen: Pen, sketch: Sketch, piece: Piece, obstacle: Obstacle) {
  if obstacle is :other(other) and sketch.spot_of(other) is some(spot) {
    return fill_disc(pen, spot.place(), F64(least_gap), "{alarm}30")
  }

  gap = F64(edge_gap(piece))
  pen.begin_path()
  pen.rect(0, 0, map_width, map_height)
  pen.rect(gap, gap, map_width - 2.0 * gap, map_height - 2.0 * gap)
  pen.fill_style = "{alarm}30"
  pen.fill(fill_rule: :evenodd)
}

// The circle is bolder than in a race, since it's what the falcon is dragged by.
fn paint_beat(pen: Pen, viewport: Viewport, center: Point) {
  use_map(pen, viewport)
  stroke_ring(pen, center, beat_radius, "{falcon_brown}60", 12.0)
  for arm in [point(12.0, 0.0), point(0.0, 12.0)] {
    stroke_line(pen, [center - arm, center + arm], falcon_brown, 4.0)
  }

  paint_falcon(pen, viewport, Falcon.at(center, 0.0), center, 0.0)
}

// The birds leave by the truck's tail, so an arrow shows which way it faces.
fn paint_arrow(pen: Pen, truck: Point, ahead: Point) {
  (tip, side) = (truck + ahead * 95.0, ahead.perpendicular() * 14.0)
  stroke_line(pen, [truck + ahead * 40.0, tip], ink, 4.0)
  stroke_line(pen, [tip - ahead * 18.0 + side, tip, tip - ahead * 18.0 - side], ink, 4.0)
}
