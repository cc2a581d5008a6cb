// The map that takes the place of the race once it's over.
import browser
import unicode

import ./game
import ./paint/pen { Pen, fit }
import ./paint/river_map { paint_night, paint_over_river, paint_stretch }
import ./rules/course { Course }
import ./rules/record_key { key_of }
import ./viewport { Viewport }

// How long the river takes to flow from the truck to its end.
const flowing_milliseconds = 2400.0

// Until the river has reached its end, there's no finished picture to save.
pub var is_painted = false

fn picture_name(course: Course) -> Text {
  :made(design) = course else return "pigeons-{key_of(course)}.png"
  name = unicode.lower(design.name.text)
  words = unicode.split_where(name, c => not unicode.is_word_char(c))
  "pigeons-{words.filter(word => not word.is_empty()).join("-")}.png"
}

pub action save_picture() {
  skip if running

  name = picture_name(game.race.course)
  picture = await document.element("canvas#river").blob("image/png")
    else panic("the map couldn't be made into a picture")
  Files.download(File([picture], name, type: "image/png"))
}

pub view FinalMap(viewport: Viewport) {
  // The shortest threads are painted last, so that a branch shows where it crosses the main stream.
  var threads = game.race.river().sorted_by(thread => -thread.points.size)
  var began: F64? = none

  // Where the leader ran along an edge, the river is partly off the map, and so may a bird be.
  var places = @threads.flat_map(thread => copy thread.points)
    + game.race.flock.birds.map(bird => bird.position)
  live whole = viewport.showing(@places)

  task paint {
    restart on viewport

    @is_painted = false
    await next_draw()
    pen = document.element("canvas#river").get_context("2d") else return
    fit(pen, @whole)
    paint_night(pen, @whole, game.race)
    await flow(pen)
    paint_over_river(pen, @whole, game.race)
    @is_painted = true
  }

  // After a resize, this catches up with where the river had got to.
  fn flow(pen: Pen) {
    length = @threads.first()?.points.size else 0
    is_instant = Window.matches_media("(prefers-reduced-motion: reduce)")
    var painted = 0
    while painted < length {
      now = await Window.next_frame()
      start = @began else now
      @began = start
      share = if is_instant { 1.0 } else { (now - start) / flowing_milliseconds }
      reached = (share * F64(length)).to_int_clamped(painted, length)
      paint_stretch(pen, @whole, @threads, painted, reached)
      painted = reached
    }
  }

  <canvas
    id="river"
    role="img"
    aria-label="The race as a river of colors, branching to each loft"
  ></canvas>
}
