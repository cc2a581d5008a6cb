// The line at the foot of the final map, as in "Open · 41 of 200 home".
import browser

import ../rules/plane { Point, point }
import ../rules/race { Race }
import ../viewport { Viewport }
import ./pen { Pen, caption, caption_width, night, set_frame }

const mist = "#b4b9d9"

// The line takes no more than this share of the map's width.
const widest_share = 0.95

// The words stand this many CSS pixels above the map's edge, which leaves room for a "g" or a "y".
const baseline_height = 14.0

// The count begins with a space. The name may reach this far into it, at the count's scale, which
// keeps the halo of its last letter and stops short of the "·".
const name_overhang = 3

// Where a caption's middle is, in CSS pixels, and how large it's drawn.
data Placing { center: Point, scale: F64 }

// `seam` is where the name ends and the count begins.
data Foot { name: Placing, count: Placing, seam: Point }

pub fn paint_foot(pen: Pen, viewport: Viewport, race: Race) {
  // The map's foot names the course, and counts the birds that are at their own lofts. A canvas
  // orders a caption's letters all together, so the count has a caption with none of the name's.
  spec home = race.flock.birds.count(bird => bird.status == :landed(bird.home))
  claim caption(words: in_own_direction(race.course.title())) called
  claim caption(words: " · {home} of 200 home") called
  claim caption.calls.size == 2

  name = in_own_direction(race.course.title())
  count = " · {race.tally().home} of {race.flock.birds.size} home"
  foot = lay_out(viewport, caption_width(pen, name), caption_width(pen, count))

  pen.save()
  clip_to_name(pen, viewport, foot)
  letter(pen, viewport, name, foot.name)
  pen.restore()
  letter(pen, viewport, count, foot.count)
}

// Centers the line. The count takes half of the room at most, and a name that's too wide for the
// rest is made smaller by itself.
fn lay_out(viewport: Viewport, name_width: F64, count_width: F64) -> Foot {
  room = widest_share * viewport.width
  count_scale = min(viewport.figure_scale(), room / 2.0 / count_width)
  name_scale = min(count_scale, (room - count_scale * count_width) / name_width)
  name_half = point(name_scale * name_width / 2.0, 0.0)
  count_half = point(count_scale * count_width / 2.0, 0.0)
  seam = point(viewport.width / 2.0, viewport.height - baseline_height) + name_half - count_half
  Foot {
    name: Placing { center: seam - name_half, scale: name_scale },
    count: Placing { center: seam + count_half, scale: count_scale },
    seam,
  }
}

// A letter's marks can reach past its end, so the name is cut off in the space after it.
fn clip_to_name(pen: Pen, viewport: Viewport, foot: Foot) {
  set_frame(pen, viewport, foot.seam, point(foot.count.scale, 0.0))
  pen.begin_path()
  pen.rect(name_overhang, -5000, -10000, 10000)
  pen.clip()
}

fn letter(pen: Pen, viewport: Viewport, words: Str, placing: Placing) {
  set_frame(pen, viewport, placing.center, point(placing.scale, 0.0))
  caption(pen, words, 0.0, mist, night)
}

// Between these two marks, words run the way that their first letter does.
fn in_own_direction(words: Str) -> Text { "\u{2068}{words}\u{2069}" }
