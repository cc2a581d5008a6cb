// The truck and the lofts.
import browser

import ../rules/layout { Layout }
import ../rules/loft { Loft }
import ../rules/plane { direction, point }
import ../rules/senses { sight_range }
import ../viewport { Viewport }
import ./pen {
  Pen, caption, fill_box, fill_disc, fill_shape, ink, paper, set_frame, shadow, stand_at,
  stroke_ring, use_map,
}

pub fn paint_landmarks(pen: Pen, viewport: Viewport, layout: Layout) {
  // Each loft's name is written once, and where that loft stands.
  claim caption.calls.size == 6
  claim before caption(_, words, _, _, _) {
    named = Loft.all[caption.calls.size]
    words == named.label
      and last stand_at(_, _, spot) returned _
      and identical(spot, layout.place_of(named))
  }

  paint_truck(pen, viewport, layout)
  for loft in Loft.all {
    place = layout.place_of(loft)
    use_map(pen, viewport)
    fill_disc(pen, place, sight_range, "rgb(255 250 240 / 0.5)")
    fill_disc(pen, place, sight_range, "{loft.color}1c")
    pen.set_line_dash([1, 8])
    stroke_ring(pen, place, sight_range, loft.color, 3.0)
    pen.set_line_dash(List<Int>())

    stand_at(pen, viewport, place)
    paint_loft(pen, loft)
    caption(pen, loft.label, -46.0, ink, paper)
  }
}

// Paints a dovecote around the pen's origin.
pub fn paint_loft(pen: Pen, loft: Loft) {
  fill_box(pen, -20, 10, 46, 8, shadow, radius: 4)
  fill_box(pen, -18, -17, 36, 31, ink, radius: 2)
  fill_box(pen, -17, -16, 34, 29, paper)
  for x in [-13, -3, 7] { fill_box(pen, x, -7, 6, 12, ink, radius: 3) }
  fill_box(pen, -21, 3, 42, 3, loft.color)
  fill_shape(pen, [point(-26.0, -13.0), point(0.0, -37.0), point(26.0, -13.0)], loft.color)
  fill_shape(pen, [point(0.0, -13.0), point(0.0, -37.0), point(26.0, -13.0)], "rgb(0 0 0 / 0.14)")
}

// The truck is seen from above, and the birds leave by its tail.
pub fn paint_truck(pen: Pen, viewport: Viewport, layout: Layout) {
  tailward = viewport.turn(direction(layout.heading)) * viewport.figure_scale()
  set_frame(pen, viewport, viewport.to_screen(layout.truck), tailward)
  fill_box(pen, -66, -14, 84, 38, shadow, radius: 6)
  for x in [-62, -10] { fill_box(pen, x, -21, 13, 42, ink, radius: 3) }
  fill_box(pen, -70, -17, 26, 34, "#50688c", radius: 7)
  fill_box(pen, -63, -13, 6, 26, "#cfe3ee", radius: 2)
  fill_box(pen, -45, -19, 58, 38, "#7c5a3c", radius: 2)
  for x in [-42, -24, -6] {
    for y in [-16, 1] { fill_box(pen, x, y, 16, 15, "#d9b57c") }
  }
}
