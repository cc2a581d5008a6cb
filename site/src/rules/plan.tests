import ./course { Course, copy_of }
import ./fixtures { is_fit_to_fly }

test "a copy of one of the four keeps every place, and its truck takes the nearest direction" {
  (course, bearing) =
    each((Course.valley, 345), (Course.village, 345), (Course.corners, 15), (Course.moor, 15))
  sketch = copy_of(course).sketch
  expect sketch.bearing == bearing and sketch.layout().heading != course.layout().heading
  expect Layout { ..sketch.layout(), heading: course.layout().heading } == course.layout()
  expect Sketch.of_layout(sketch.layout()) == sketch
}

test "a place snaps to the nearest 10 units" {
  expect Spot.nearest(point(722.0, 848.0)) == Spot { x: 720, y: 850 }
  expect Spot.nearest(point(714.9, 855.1)) == Spot { x: 710, y: 860 }
  expect Spot.nearest(point(-300.0, 4000.0)) == Spot { x: 0, y: 1000 }
}

test "a loft may stand exactly 240 from another, and goes back from any nearer" {
  var plan = copy_of(:valley)
  expect plan.move(:loft(:marigold), Spot { x: 720, y: 850 }) is none
  expect plan.move(:loft(:marigold), Spot { x: 710, y: 850 }) == :other(:loft(:poppy))
  expect plan.sketch.spot_of(:loft(:marigold)) == Spot { x: 720, y: 850 }
}

test "a piece that's too near two others is told of the nearer" {
  var plan = copy_of(:valley)
  expect plan.move(:loft(:fern), Spot { x: 280, y: 820 }) == :other(:truck)
  expect plan.move(:loft(:fern), Spot { x: 310, y: 820 }) == :other(:loft(:poppy))
}

test "each kind of piece keeps its own distance from the edge" {
  (piece, inside, outside) = each(
    (Piece.loft(:fern), Spot { x: 1260, y: 590 }, Spot { x: 1270, y: 590 }),
    (Piece.truck, Spot { x: 100, y: 900 }, Spot { x: 100, y: 910 }),
    (Piece.falcon, Spot { x: 250, y: 250 }, Spot { x: 240, y: 250 }),
  )
  var plan = copy_of(:valley)
  expect plan.move(piece, inside) is none
  expect plan.move(piece, outside) == :edge
}

test "any run of moves is refused just where a ruler would refuse it" (
  moves: List<(Piece, u8, u8)>,
) {
  var plan = copy_of(:village)
  for (piece, x, y) in moves {
    spot = Spot { x: Int(x) * 37 % 141 * 10, y: Int(y) * 37 % 101 * 10 }
    is_fit = is_fit_to_fly(plan.sketch.putting(piece, spot).layout())
    expect (plan.move(piece, spot) is none) == is_fit
    expect is_fit_to_fly(plan.sketch.layout())
  }
}
