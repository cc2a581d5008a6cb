// The birds, in the air and on their perches.
import browser

import ../rules/bird { Bird }
import ../rules/falcon { Falcon, beat_radius, fear_range }
import ../rules/layout { Layout }
import ../rules/leader { Leader }
import ../rules/loft { Loft }
import ../rules/plane { Point, distance, point }
import ../rules/senses { sight_range }
import ../viewport { Viewport }
import ./pen { Pen, fill_disc, ink, paper, set_frame, shadow, stand_at, stroke_ring, use_map }
import ./perch { seats_for }

// How a bird looks in one frame. `spread` is 1 when its wings are right out.
data Pose { place: Point, velocity: Point, size: F64, spread: F64 }

// Where the shadow of a bird at full height falls.
const shadow_offset = point(11.0, 17.0)

pub const falcon_brown = "#4a3222"

// `seconds` is the time on the race's clock, which is `overrun` seconds past its latest step.
pub fn paint_flock(
  pen: Pen,
  viewport: Viewport,
  birds: [Bird],
  layout: Layout,
  seconds: F64,
  overrun: F64,
) {
  for bird in birds {
    if bird.has_landed() { continue }
    height = height_of(bird, layout)
    paint_shadow(pen, viewport, pose_of(bird, height, seconds, overrun), height)
  }

  for bird in birds {
    if bird.has_landed() { continue }
    trace_bird(pen, viewport, pose_of(bird, height_of(bird, layout), seconds, overrun))

    // A pale edge keeps a bird clear of the woods, and of the birds below it.
    pen.stroke_style = paper
    pen.line_width = 1.8
    pen.stroke()
    pen.fill_style = bird.home.color
    pen.fill()
    if bird.status == :straggling { stroke_ring(pen, point(0.0, 0.0), 12.0, "{ink}80", 1.2) }
  }
}

pub fn paint_leader(pen: Pen, viewport: Viewport, leader: Leader, seconds: F64, overrun: F64) {
  velocity = leader.velocity()
  pose = Pose {
    place: leader.position + velocity * overrun,
    velocity,
    size: 1.9,
    spread: wingbeat(seconds * 13.0),
  }

  paint_shadow(pen, viewport, pose, 1.0)
  trace_bird(pen, viewport, pose)
  pen.stroke_style = ink
  pen.line_width = 1.7
  pen.stroke()
  pen.fill_style = "white"
  pen.fill()
}

// The falcon's circle is drawn too, and so is how far it scares birds.
pub fn paint_falcon(
  pen: Pen,
  viewport: Viewport,
  falcon: Falcon,
  beat_center: Point,
  overrun: F64,
) {
  place = falcon.position + falcon.velocity * overrun
  use_map(pen, viewport)
  stroke_ring(pen, beat_center, beat_radius, "{falcon_brown}38", 1.5)
  fill_disc(pen, place, fear_range, "{falcon_brown}22")

  pose = Pose { place, velocity: falcon.velocity, size: 2.6, spread: 1.25 }
  paint_shadow(pen, viewport, pose, 1.6)
  trace_bird(pen, viewport, pose)
  pen.fill_style = falcon_brown
  pen.fill()
}

// A loft's own birds sit in rows below it, and any strangers sit after them.
pub fn paint_perches(pen: Pen, viewport: Viewport, birds: [Bird], layout: Layout) {
  for loft in Loft.all {
    stand_at(pen, viewport, layout.place_of(loft))
    homes =
      birds.filter_map(bird => if bird.status == :landed(loft) { some(bird.home) } else { none })
    seats = seats_for(homes.size)
    for i, home in homes.sorted_by(home => home != loft) {
      (place, radius) = (seats[i].place, seats[i].radius)
      fill_disc(pen, place, radius, home.color)
      fill_disc(pen, place + point(0.53, -0.94) * radius, 0.53 * radius, home.color)
    }
  }
}

// A bird sinks from 1 to 0 as it glides down to a loft.
fn height_of(bird: Bird, layout: Layout) -> F64 {
  :descending(loft) = bird.status else return 1.0
  min(1.0, distance(bird.position, layout.place_of(loft)) / sight_range)
}

// Each bird beats its wings at a rate of its own.
fn pose_of(bird: Bird, height: F64, seconds: F64, overrun: F64) -> Pose {
  beat = wingbeat(seconds * (12.0 + 20.0 * bird.keenness) + bird.rank * 99.0)
  Pose {
    place: bird.position + bird.velocity * overrun,
    velocity: bird.velocity,
    size: 0.55 + 0.3 * height,
    spread: if bird.status is :descending(_) { 0.75 } else { beat },
  }
}

fn wingbeat(phase: F64) -> F64 { 0.76 + 0.24 * phase.cos() }

fn paint_shadow(pen: Pen, viewport: Viewport, pose: Pose, height: F64) {
  trace_bird(pen, viewport, Pose {
    ..pose,
    place: pose.place + shadow_offset * height,
    size: pose.size * 0.8,
  })

  pen.fill_style = shadow
  pen.fill()
}

// Traces each half of a bird from above, from its beak round a wing to its tail.
fn trace_bird(pen: Pen, viewport: Viewport, pose: Pose) {
  forward = viewport.turn(pose.velocity.normalize_or_zero())
  set_frame(
    pen,
    viewport,
    viewport.to_screen(pose.place),
    forward * (pose.size * viewport.figure_scale()),
  )
  pen.begin_path()
  for side in [1.0, -1.0] {
    span = side * 10.0 * pose.spread
    pen.move_to(6.6, 0)
    pen.quadratic_curve_to(5.4, side * 1.6, 3, side * 1.5)
    pen.quadratic_curve_to(4.2, span * 0.6, -2.6, span)
    pen.quadratic_curve_to(-1.2, span * 0.5, -2.2, side * 1.2)
    pen.line_to(-6.4, side * 2.1)
    pen.line_to(-7, 0)
  }
}
