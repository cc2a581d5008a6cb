// The canvases that a race is drawn on.
import browser

import ./board { Board }
import ./controls
import ./final_map { FinalMap }
import ./game
import ./maker
import ./paint/land { paint_land }
import ./paint/landmarks { paint_landmarks }
import ./paint/pen { Pen, fit }
import ./paint/sky { paint_sky }
import ./rules/course { Course }
import ./stage_size
import ./viewport { Viewport }

pub view Stage() {
  <section class="stage" aria-label="The race">
    <PointerSurface>
      if stage_size.viewport is some(viewport) { <Canvases viewport={viewport}/> }
    </PointerSurface>
    if game.phase == :countdown { <p class="banner">"{game.countdown_number}"</p> }
    if game.phase == :paused { <p class="banner">"Paused"</p> }
  </section>
}

// Passes the pointer on to the steering and to the maker, which each decide what it means. They
// have to share one element, since only one can follow a pointer that's held down.
view PointerSurface(children: view()) {
  <div
    class="canvases"
    class.steering={game.is_steering}
    class.making={game.phase == :making}
    on.mount={await stage_size.watch(element)}
    on.pointerdown={
      controls.aim(event)
      maker.pick_up(event)
    }
    on.pointermove={
      controls.aim(event)
      maker.carry(event)
    }
    on.pointerup={maker.put_down(event)}
    on.pointercancel={maker.put_back(event)}
    on.pointerleave={controls.lift(event.id)}
  >
    children()
  </div>
}

view Canvases(viewport: Viewport) {
  if game.phase != :making { <Land viewport={viewport} course={game.race.course}/> }
  match game.phase {
    :making => <Board viewport={viewport}/>
    :finished => <FinalMap viewport={viewport}/>
    else => <Sky viewport={viewport}/>
  }
}

view Land(viewport: Viewport, course: Course) {
  task paint {
    restart on viewport, course

    await next_draw()
    pen = document.element("canvas#land").get_context("2d") else return
    fit(pen, viewport)
    paint_land(pen, viewport, course)
    paint_landmarks(pen, viewport, course.layout())
  }

  <canvas id="land" role="img" aria-label="The fields and lofts of {course.title()}"></canvas>
}

view Sky(viewport: Viewport) {
  task paint {
    restart on viewport

    await next_draw()
    pen = document.element("canvas#sky").get_context("2d") else return
    fit(pen, viewport)
    loop {
      steering = if game.is_steering { some(controls.steering) } else { none }
      paint_sky(pen, viewport, game.race, steering, game.overrun)
      _ = await Window.next_frame()
    }
  }

  <canvas id="sky" role="img" aria-label="The flock, behind its white leader"></canvas>
}
