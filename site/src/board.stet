// The maker's map. The stage around it hears the pointer.
import browser

import ./maker
import ./paint/board { paint_board }
import ./paint/land { paint_bare_land }
import ./paint/pen { fit }
import ./viewport { Viewport }

pub view Board(viewport: Viewport) {
  task paint_land {
    restart on viewport

    await next_draw()
    pen = document.element("canvas#bare-land").get_context("2d") else return
    fit(pen, viewport)
    paint_bare_land(pen, viewport)
  }

  task paint_pieces {
    restart on viewport, maker.sketch, maker.chosen

    await next_draw()
    pen = document.element("canvas#board").get_context("2d") else return
    fit(pen, viewport)
    paint_board(pen, viewport, maker.sketch, maker.chosen)
  }

  <canvas id="bare-land" aria-hidden="true"></canvas>
  <canvas id="board" role="img" aria-label="The truck and the lofts of your course"></canvas>
}
