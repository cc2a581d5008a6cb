// The patchwork of fields under a race. It's only scenery, and is painted once for each course.
import browser
import random { Rng }

import ../rules/course { Course, players_scenery }
import ../rules/map { map_height, map_width }
import ../rules/plane { Point, distance, point }
import ../rules/senses { sight_range }
import ../viewport { Viewport }
import ./pen { Pen, fill_disc, fill_shape, shadow, stroke_line, use_map }

const field_size = 118.0

const crops: [Str; 8] = [
  "#dfe5bd", "#d3deb0", "#e9e7c0", "#efe6bf", "#cbd9ab", "#e3e8c6", "#e8dcb8", "#d9e2b8",
]

const leaves: [Str; 3] = ["#adc498", "#b7cb9f", "#a3bc93"]

// The corners run clockwise from the top left.
data Field { corners: [Point; 4] }

// A place in the field, by how far across and down it is, each from 0 to 1.
fn Field.at(self, across: F64, down: F64) -> Point {
  @corners[0].mix(@corners[1], across).mix(@corners[3].mix(@corners[2], across), down)
}

pub fn paint_land(pen: Pen, viewport: Viewport, course: Course) {
  use_map(pen, viewport)
  var rng = random.new(course.scenery())
  fields = lay_out_fields(course.scenery())
  for field in fields { paint_field(pen, field, edit rng) }

  layout = course.layout()
  for field in fields {
    is_by_loft = layout.lofts.any(loft => distance(loft, field.at(0.5, 0.3)) < sight_range * 1.4)
    if not is_by_loft { plant_trees(pen, field, edit rng) }
  }

  paint_haze(pen)
}

// Trees keep clear of the lofts, so there are none until the maker has settled where those stand.
pub fn paint_bare_land(pen: Pen, viewport: Viewport) {
  use_map(pen, viewport)
  var rng = random.new(players_scenery)
  for field in lay_out_fields(players_scenery) { paint_field(pen, field, edit rng) }
  paint_haze(pen)
}

// The fields run well past the map, to fill a screen of any usual shape.
fn lay_out_fields(seed: Int) -> List<Field> {
  var fields = List<Field>()
  for row in -6..14 {
    for column in -8..21 {
      fields.push(Field {
        corners: [
          corner(seed, column, row), corner(seed, column + 1, row),
          corner(seed, column + 1, row + 1), corner(seed, column, row + 1),
        ],
      })
    }
  }

  fields
}

// A point of a grid that's been tilted, bent and shaken.
fn corner(seed: Int, column: Int, row: Int) -> Point {
  var rng = random.stream(seed, column * 100 + row)
  (x, y) = (F64(column), F64(row))
  bend = point(
    (y * 0.6 + F64(seed)).sin() * 0.4 - y * 0.16,
    (x * 0.5 - F64(seed)).sin() * 0.4 + x * 0.12,
  )
  (point(x, y) + bend + point(rng.float(), rng.float()) * 0.4) * field_size
}

fn paint_field(pen: Pen, field: Field, edit rng: Rng) {
  fill_shape(pen, field.corners, crops[rng.below(crops.size)])
  if rng.chance(0.45) {
    split = 0.35 + rng.float() * 0.3
    strip = [field.corners[0], field.at(split, 0.0), field.at(split, 1.0), field.corners[3]]
    fill_shape(pen, strip, crops[rng.below(crops.size)])
  } else if rng.chance(0.6) {
    for furrow in 1..12 {
      down = F64(furrow) / 12.0
      stroke_line(pen, [field.at(0.06, down), field.at(0.94, down)], "rgb(120 110 50 / 0.09)", 2.0)
    }
  }

  stroke_line(pen, [field.corners[3], field.corners[0], field.corners[1]], "#b9c99c", 2.5)
}

// A few fields are woods, and some others have trees along their top hedge.
fn plant_trees(pen: Pen, field: Field, edit rng: Rng) {
  if rng.chance(0.1) {
    for tree in 0..70 {
      paint_tree(pen, field.at(rng.float(), F64(tree) / 70.0), edit rng)
    }
  } else if rng.chance(0.45) {
    for _ in 0..rng.between(1, 5) { paint_tree(pen, field.at(rng.float(), 0.0), edit rng) }
  }
}

fn paint_tree(pen: Pen, place: Point, edit rng: Rng) {
  radius = 6.0 + rng.float() * 6.0
  fill_disc(pen, place + point(3.0, 3.0), radius, shadow)
  fill_disc(pen, place, radius, leaves[rng.below(leaves.size)])
  fill_disc(pen, place - radius * 0.25, radius * 0.55, "rgb(255 255 220 / 0.16)")
}

// The country beyond the map is pale, to show where the leader can't go.
fn paint_haze(pen: Pen) {
  pen.begin_path()
  pen.rect(-5000, -5000, 10000, 10000)
  pen.round_rect(0, 0, map_width, map_height, [28])
  pen.fill_style = "rgb(246 240 222 / 0.62)"
  pen.fill(fill_rule: :evenodd)
}
