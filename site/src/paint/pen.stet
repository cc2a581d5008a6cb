// What all the drawings share.
import browser
import math { tau }

import ../rules/plane { Point, point }
import ../viewport { Viewport }

pub type Pen = CanvasRenderingContext2D

pub const ink = "#2b2a3d"
pub const alarm = "#c81e1e"
pub const paper = "#fffaf0"
pub const night = "#10142b"
pub const shadow = "rgb(52 66 40 / 0.2)"
pub const serif = "'Iowan Old Style', 'Palatino Linotype', Georgia, serif"
const caption_font = "bold 19px {serif}"

// Sizes a canvas to the viewport, which also wipes it.
pub fn fit(pen: Pen, viewport: Viewport) {
  pen.canvas.width = (viewport.width * viewport.pixel_ratio).round()
  pen.canvas.height = (viewport.height * viewport.pixel_ratio).round()
  pen.line_cap = :round
  pen.line_join = :round
}

// After this, the pen draws in the map's own units.
pub fn use_map(pen: Pen, viewport: Viewport) {
  east = viewport.turn(point(viewport.scale(), 0.0))
  set_frame(pen, viewport, viewport.to_screen(point(0.0, 0.0)), east)
}

// After this, the pen draws upright, with its origin at the loft that stands at that place.
pub fn stand_at(pen: Pen, viewport: Viewport, place: Point) {
  set_frame(pen, viewport, viewport.to_screen(place), point(viewport.loft_scale(place), 0.0))
}

// Sets where the pen's origin is, and what one step along its x axis is, both in CSS pixels.
pub fn set_frame(pen: Pen, viewport: Viewport, origin: Point, x_axis: Point) {
  (at, axis) = (origin * viewport.pixel_ratio, x_axis * viewport.pixel_ratio)
  pen.set_transform(axis.x, axis.y, -axis.y, axis.x, at.x, at.y)
}

pub fn outline(pen: Pen, points: [Point]) {
  pen.begin_path()
  for corner in points { pen.line_to(corner.x, corner.y) }
}

pub fn fill_shape(pen: Pen, corners: [Point], color: Str) {
  outline(pen, corners)
  pen.fill_style = color
  pen.fill()
}

pub fn stroke_line(pen: Pen, points: [Point], color: Str, width: F64) {
  outline(pen, points)
  pen.stroke_style = color
  pen.line_width = width
  pen.stroke()
}

pub fn fill_disc(pen: Pen, center: Point, radius: F64, color: Str) {
  pen.begin_path()
  pen.arc(center.x, center.y, radius, 0, tau)
  pen.fill_style = color
  pen.fill()
}

pub fn stroke_ring(pen: Pen, center: Point, radius: F64, color: Str, width: F64) {
  pen.begin_path()
  pen.arc(center.x, center.y, radius, 0, tau)
  pen.stroke_style = color
  pen.line_width = width
  pen.stroke()
}

pub fn fill_box(pen: Pen, x: Int, y: Int, width: Int, height: Int, color: Str, radius: Int = 1) {
  pen.begin_path()
  pen.round_rect(x, y, width, height, [radius])
  pen.fill_style = color
  pen.fill()
}

// Writes centered words below the pen's origin, with a halo that keeps them clear of the scenery.
pub fn caption(pen: Pen, words: Str, y: F64, color: Str, halo: Str) {
  pen.font = caption_font
  pen.text_align = :center
  pen.stroke_style = halo
  pen.line_width = 5
  pen.stroke_text(words, 0, y)
  pen.fill_style = color
  pen.fill_text(words, 0, y)
}

pub fn caption_width(pen: Pen, words: Str) -> F64 {
  pen.font = caption_font
  pen.measure_text(words).width
}
