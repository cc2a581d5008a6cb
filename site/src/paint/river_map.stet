// The final map: the race as a branching river of colors, over the country at night.
import browser

import ../rules/loft { Loft }
import ../rules/plane { point }
import ../rules/race { Race }
import ../rules/river { Thread }
import ../rules/tally { Tally }
import ../viewport { Viewport }
import ./land { paint_land }
import ./landmarks { paint_loft, paint_truck }
import ./pen {
  Pen, caption, caption_width, fill_disc, paper, set_frame, stand_at, stroke_line, stroke_ring,
  use_map,
}

const night = "#10142b"
const moonlight = "#1b2150"
const mist = "#b4b9d9"

// This is in CSS pixels, since a thinner thread would fade on a small screen.
const thread_pixels = 1.1

pub fn paint_night(pen: Pen, viewport: Viewport, race: Race) {
  paint_land(pen, viewport, race.course)
  pen.global_composite_operation = :multiply
  pen.fill_style = moonlight
  pen.fill_rect(-5000, -5000, 10000, 10000)
  pen.global_composite_operation = :source_over
  for loft in Loft.all {
    place = race.course.layout().place_of(loft)
    lamplight = pen.create_radial_gradient(place.x, place.y, 0, place.x, place.y, 170)
    lamplight.add_color_stop(0, "{loft.color}50")
    lamplight.add_color_stop(1, "{loft.color}00")
    pen.fill_style = lamplight
    pen.fill_rect(place.x - 170.0, place.y - 170.0, 340, 340)
  }
}

// Paints the stretch of every thread between two of its points.
pub fn paint_stretch(pen: Pen, viewport: Viewport, threads: [Thread], from: Size, to: Size) {
  use_map(pen, viewport)
  thread_width = thread_pixels / viewport.scale()
  for thread in threads {
    end = min(to + 1, thread.points.size)
    if from < end {
      stroke_line(pen, thread.points[from..end], thread.home.color, thread_width)
    }
  }
}

// Paints what stands on top of the river, with enough words for the map to be shown by itself.
pub fn paint_legend(pen: Pen, viewport: Viewport, race: Race) {
  (birds, layout) = (race.flock.birds, race.course.layout())
  for bird in birds {
    if bird.has_landed() { continue }
    set_frame(pen, viewport, viewport.to_screen(bird.position), point(viewport.figure_scale(), 0.0))
    fill_disc(pen, point(0.0, 0.0), 3.5, bird.home.color)
    stroke_ring(pen, point(0.0, 0.0), 3.5, paper, 1.0)
  }

  paint_truck(pen, viewport, layout)
  for loft in Loft.all { paint_counted_loft(pen, viewport, race, loft) }
  paint_title(pen, viewport, race)
}

fn paint_counted_loft(pen: Pen, viewport: Viewport, race: Race, loft: Loft) {
  // A test can't read a canvas's words, so they're claimed: a loft's name, and its birds that are
  // home.
  spec home = race.flock.birds.count(bird => bird.home == loft and bird.status == :landed(loft))
  claim caption(words: loft.label) called and caption(words: "{home} of {loft.birds}") called
  claim caption.calls.size == 2

  stand_at(pen, viewport, race.course.layout().place_of(loft))
  caption(pen, loft.label, -34.0, paper, night)
  caption(pen, "{Tally.of_loft(race.flock.birds, loft).home} of {loft.birds}", 34.0, paper, night)
  pen.scale(0.7, 0.7)
  paint_loft(pen, loft)
}

fn paint_title(pen: Pen, viewport: Viewport, race: Race) {
  // The map's foot names the course, and counts the birds that are at their own lofts. A canvas
  // orders a caption's letters all together, so the count has a caption with none of the name's.
  spec home = race.flock.birds.count(bird => bird.status == :landed(bird.home))
  claim caption(words: in_own_direction(race.course.title())) called
  claim caption(words: " · {home} of 200 home") called
  claim caption.calls.size == 2

  name = in_own_direction(race.course.title())
  count = " · {race.tally().home} of {race.flock.birds.size} home"
  (name_width, count_width) = (caption_width(pen, name), caption_width(pen, count))

  // A name that's too wide for the screen is made smaller, and the count keeps its size.
  room = 0.95 * viewport.width
  count_scale = min(viewport.figure_scale(), room / 2.0 / count_width)
  name_scale = min(count_scale, (room - count_scale * count_width) / name_width)
  name_half = point(name_scale * name_width / 2.0, 0.0)
  count_half = point(count_scale * count_width / 2.0, 0.0)
  seam = point(viewport.width / 2.0, viewport.height - 14.0) + name_half - count_half

  // A letter's marks can reach past its end, so the name is cut off in the space after it.
  pen.save()
  set_frame(pen, viewport, seam, point(count_scale, 0.0))
  pen.begin_path()
  pen.rect(3, -5000, -10000, 10000)
  pen.clip()
  set_frame(pen, viewport, seam - name_half, point(name_scale, 0.0))
  caption(pen, name, 0.0, mist, night)
  pen.restore()

  set_frame(pen, viewport, seam + count_half, point(count_scale, 0.0))
  caption(pen, count, 0.0, mist, night)
}

// Between these two marks, words run the way that their first letter does.
fn in_own_direction(words: Str) -> Text { "\u{2068}{words}\u{2069}" }
