import ../rules/course { Course, the_four }
import ../rules/plane { distance }
import ../viewport { Viewport }

test "however many birds land at a loft, each has a seat that's clear of the others" {
  birds = each(0..=200)
  seats = seats_for(birds)
  expect seats.size == birds
  for i, seat in seats {
    expect seat.radius >= 2.0
    expect seats[..i].all(other => distance(other.place, seat.place) > other.radius + seat.radius)
  }
}

// No loft can stand further out than these.
const outermost = [
  point(140.0, 140.0), point(1260.0, 140.0), point(140.0, 860.0), point(1260.0, 860.0),
]

test "every seat at every loft is on the screen, from a small phone's to a desk's" {
  (width, height) =
    each((228.0, 320.0), (270.0, 375.0), (443.0, 320.0), (720.0, 520.0), (1440.0, 1040.0))
  viewport = Viewport { width, height }
  for loft in the_four.flat_map(course => course.layout().lofts) + outermost {
    for birds in 0..=200 {
      for seat in seats_for(birds) {
        pixel = viewport.to_screen(loft) + seat.place * viewport.loft_scale(loft)
        radius = seat.radius * viewport.loft_scale(loft)
        expect radius <= pixel.x <= width - radius and radius <= pixel.y <= height - radius
      }
    }
  }
}

test "a loft is drawn smaller only where it has to be" {
  (phone, small_phone) =
    (Viewport { width: 390.0, height: 538.0 }, Viewport { width: 270.0, height: 375.0 })
  expect phone.loft_scale(outermost[0]) == phone.figure_scale()
  expect small_phone.loft_scale(point(230.0, 200.0)) == small_phone.figure_scale()
  expect 0.9 < small_phone.loft_scale(outermost[0]) / small_phone.figure_scale() < 1.0
}
