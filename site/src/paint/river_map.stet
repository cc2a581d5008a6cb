// The final map: the race as a branching river of colors, over the country at night.
import browser

import ../rules/loft { Loft }
import ../rules/plane { point }
import ../rules/race { Race }
import ../rules/river { Thread }
import ../rules/tally { Tally }
import ../viewport { Viewport }
import ./foot { paint_foot }
import ./land { paint_land }
import ./landmarks { paint_loft, paint_truck }
import ./pen {
  Pen, caption, fill_disc, night, paper, set_frame, stand_at, stroke_line, stroke_ring, use_map,
}

const moonlight = "#1b2150"

// This is in CSS pixels, since a thinner thread would fade on a small screen.
const thread_pixels = 1.1

pub fn paint_night(pen: Pen, viewport: Viewport, race: Race) {
  paint_land(pen, viewport, race.course)
  pen.global_composite_operation = :multiply
  pen.fill_style = moonlight
  pen.fill_rect(-5000, -5000, 10000, 10000)
  pen.global_composite_operation = :source_over
  for loft in Loft.all {
    place = race.course.layout().place_of(loft)
    lamplight = pen.create_radial_gradient(place.x, place.y, 0, place.x, place.y, 170)
    lamplight.add_color_stop(0, "{loft.color}50")
    lamplight.add_color_stop(1, "{loft.color}00")
    pen.fill_style = lamplight
    pen.fill_rect(place.x - 170.0, place.y - 170.0, 340, 340)
  }
}

// Paints the stretch of every thread between two of its points.
pub fn paint_stretch(pen: Pen, viewport: Viewport, threads: [Thread], from: Size, to: Size) {
  use_map(pen, viewport)
  thread_width = thread_pixels / viewport.scale()
  for thread in threads {
    end = min(to + 1, thread.points.size)
    if from < end {
      stroke_line(pen, thread.points[from..end], thread.home.color, thread_width)
    }
  }
}

// Paints what stands on top of the river, with enough words for the map to be shown by itself.
pub fn paint_over_river(pen: Pen, viewport: Viewport, race: Race) {
  (birds, layout) = (race.flock.birds, race.course.layout())
  for bird in birds {
    if bird.has_landed() { continue }
    set_frame(pen, viewport, viewport.to_screen(bird.position), point(viewport.figure_scale(), 0.0))
    fill_disc(pen, point(0.0, 0.0), 3.5, bird.home.color)
    stroke_ring(pen, point(0.0, 0.0), 3.5, paper, 1.0)
  }

  paint_truck(pen, viewport, layout)
  for loft in Loft.all { paint_counted_loft(pen, viewport, race, loft) }
  paint_foot(pen, viewport, race)
}

fn paint_counted_loft(pen: Pen, viewport: Viewport, race: Race, loft: Loft) {
  // A test can't read a canvas's words, so they're claimed: a loft's name, and its birds that are
  // home.
  spec home = race.flock.birds.count(bird => bird.home == loft and bird.status == :landed(loft))
  claim caption(words: loft.label) called and caption(words: "{home} of {loft.birds}") called
  claim caption.calls.size == 2

  stand_at(pen, viewport, race.course.layout().place_of(loft))
  caption(pen, loft.label, -34.0, paper, night)
  caption(pen, "{Tally.of_loft(race.flock.birds, loft).home} of {loft.birds}", 34.0, paper, night)
  pen.scale(0.7, 0.7)
  paint_loft(pen, loft)
}
