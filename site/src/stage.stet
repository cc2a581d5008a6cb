// The canvases that a race is drawn on.
import browser

import ./board { Board }
import ./controls
import ./final_map { FinalMap }
import ./game
import ./maker
import ./paint/land { paint_land }
import ./paint/landmarks { paint_landmarks }
import ./paint/pen { Pen, fit }
import ./paint/sky { paint_sky }
import ./rules/course { Course }
import ./rules/plane { point }
import ./viewport { Viewport }

// A finer screen than this costs more to paint than it gains.
const finest_pixel_ratio = 2.0

pub view Stage() {
  <section class="stage" aria-label="The race">
    <Canvases/>
    if game.phase == :countdown { <p class="banner">"{game.count}"</p> }
    if game.phase == :paused { <p class="banner">"Paused"</p> }
  </section>
}

view Canvases() {
  var viewport: Viewport? = none

  fn measure(element: HTMLElement) {
    box = element.get_bounding_client_rect()
    pixel_ratio = min(window.device_pixel_ratio, finest_pixel_ratio)
    @viewport = Viewport { width: max(box.width, 1.0), height: max(box.height, 1.0), pixel_ratio }
  }

  fn watch_size(element: HTMLElement) {
    measure(element)
    ResizeObserver(_ => measure(element)).observe(element)

    // A window that's moved to another screen can keep its size, and have a new pixel ratio.
    loop {
      _ = await window.match_media("(resolution: {window.device_pixel_ratio}dppx)").next_change()
      measure(element)
    }
  }

  fn aim(event: PointerEvent) {
    place = @viewport?.to_map(point(event.x, event.y)) else return
    controls.point_at(event.id, place)
  }

  <div
    class="canvases"
    class.steering={game.is_steering}
    class.making={game.phase == :making}
    on.mount={await watch_size(element)}
    on.pointerdown={
      aim(event)
      if game.phase == :making { maker.pick_up(event) }
    }
    on.pointermove={
      aim(event)
      maker.carry(event)
    }
    on.pointerup={maker.put_down(event)}
    on.pointercancel={maker.put_back(event)}
    on.pointerleave={controls.lift(event.id)}
  >
    if @viewport is some(viewport) {
      if game.phase != :making { <Land viewport={viewport} course={game.race.course}/> }
      match game.phase {
        :making => <Board viewport={viewport}/>
        :finished => <FinalMap viewport={viewport}/>
        else => <Sky viewport={viewport}/>
      }
    }
  </div>
}

view Land(viewport: Viewport, course: Course) {
  task paint {
    restart on viewport, course

    await next_draw()
    pen = document.element("canvas#land").get_context("2d") else return
    fit(pen, viewport)
    paint_land(pen, viewport, course)
    paint_landmarks(pen, viewport, course.layout())
  }

  <canvas id="land" role="img" aria-label="The fields and lofts of {course.title()}"></canvas>
}

view Sky(viewport: Viewport) {
  task paint {
    restart on viewport

    await next_draw()
    pen = document.element("canvas#sky").get_context("2d") else return
    fit(pen, viewport)
    loop {
      steering = if game.is_steering { some(controls.steering) } else { none }
      paint_sky(pen, viewport, game.race, steering, game.overrun)
      _ = await Window.next_frame()
    }
  }

  <canvas id="sky" role="img" aria-label="The flock, behind its white leader"></canvas>
}
