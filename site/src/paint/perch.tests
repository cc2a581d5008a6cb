import ../rules/course { Course }
import ../rules/plane { distance }
import ../viewport { Viewport }

test "however many birds land at a loft, each has a seat that's clear of the others" {
  birds = each(0..=200)
  seats = seats_for(birds)
  expect seats.size == birds
  for i, seat in seats {
    expect seat.radius >= 2.0
    expect seats[..i].all(other => distance(other.place, seat.place) > other.radius + seat.radius)
  }
}

test "every seat at every loft is on the screen, from a small phone's to a desk's" {
  (width, height) = each((270.0, 375.0), (443.0, 320.0), (720.0, 520.0), (1440.0, 1040.0))
  viewport = Viewport { width, height }
  for loft in each(Course.all).layout().lofts {
    for birds in 0..=200 {
      for seat in seats_for(birds) {
        pixel = viewport.to_screen(loft) + seat.place * viewport.figure_scale()
        radius = seat.radius * viewport.figure_scale()
        expect radius <= pixel.x <= width - radius and radius <= pixel.y <= height - radius
      }
    }
  }
}
