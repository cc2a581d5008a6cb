// Everything that moves. It's painted afresh for each frame, over the land.
import browser

import ../rules/bird { Bird }
import ../rules/layout { Layout }
import ../rules/leader { Leader, Steering, gentle_bank, step_seconds }
import ../rules/loft { Loft }
import ../rules/race { Race, daylight_seconds }
import ../rules/senses { lure_reach }
import ../rules/whistle { Whistle, earshot }
import ../viewport { Viewport }
import ./birds { paint_falcon, paint_flock, paint_leader, paint_perches }
import ./pen { Pen, alarm, fill_disc, ink, paper, stroke_ring, use_map }

// The whistle's ring fades over this many seconds of the race's time.
const whistle_fade = 0.9

// `overrun` is the time since the race's latest step. The birds coast on by that much, so that they
// move smoothly at any frame rate.
pub fn paint_sky(pen: Pen, viewport: Viewport, race: Race, steering: Steering?, overrun: F64) {
  layout = race.course.layout()
  seconds = race.seconds() + overrun
  paint_evening(pen, seconds / F64(daylight_seconds))
  paint_lures(pen, viewport, race.flock.birds, layout)
  if race.whistle is some(whistle) { paint_whistle(pen, viewport, whistle, seconds) }
  paint_perches(pen, viewport, race.flock.birds, layout)
  if steering is some(asked) { paint_path_ahead(pen, viewport, race.leader, asked) }
  paint_flock(pen, viewport, race.flock.birds, layout, seconds, overrun)
  paint_leader(pen, viewport, race.leader, seconds, overrun)
  if race.falcon() is some(falcon) and layout.falcon is some(center) {
    paint_falcon(pen, viewport, falcon, center, overrun)
  }
}

// Over the second half of the day, the light turns gold and then violet.
fn paint_evening(pen: Pen, share_of_day: F64) {
  pen.reset_transform()
  pen.clear_rect(0, 0, pen.canvas.width, pen.canvas.height)
  lateness = share_of_day * 2.0 - 1.0
  if lateness <= 0.0 { return }
  gloom = lateness.powi(3)
  pen.fill_style =
    "rgb({255.0 - 180.0 * gloom} {160.0 - 110.0 * gloom} {50.0 + 70.0 * gloom} / {0.42 * lateness})"
  pen.fill_rect(0, 0, pen.canvas.width, pen.canvas.height)
}

// A faint ring shows how far a loft's lure reaches, for as long as any bird is going down there.
fn paint_lures(pen: Pen, viewport: Viewport, birds: [Bird], layout: Layout) {
  use_map(pen, viewport)
  for loft in Loft.all {
    if birds.any(bird => bird.status == :descending(loft)) {
      stroke_ring(pen, layout.place_of(loft), lure_reach, "{loft.color}70", 1.5 / viewport.scale())
    }
  }
}

// A ring shows how far the whistle carried, from where it was blown.
fn paint_whistle(pen: Pen, viewport: Viewport, whistle: Whistle, seconds: F64) {
  age = seconds - F64(whistle.step) * step_seconds
  if age >= whistle_fade { return }
  use_map(pen, viewport)
  pen.global_alpha = 1.0 - age / whistle_fade
  stroke_ring(pen, whistle.place, earshot, ink, 3.0 / viewport.scale())
  pen.global_alpha = 1.0
}

// Dots show where the leader is about to fly. They're large and red where the turn is a hard one.
fn paint_path_ahead(pen: Pen, viewport: Viewport, leader: Leader, steering: Steering) {
  use_map(pen, viewport)
  path = leader.path_ahead(steering, 75)
  for step in 9..path.size by 5 {
    is_hard = path[step].bank.abs() > gentle_bank + 0.1
    radius = (if is_hard { 3.8 } else { 2.4 }) * viewport.figure_scale() / viewport.scale()
    fill_disc(pen, path[step].position, radius * 1.5, paper)
    fill_disc(pen, path[step].position, radius, if is_hard { alarm } else { ink })
  }
}
