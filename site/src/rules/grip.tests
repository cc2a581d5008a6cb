import ./course { copy_of }
import ./plan { Spot }
import ./plane { point }

test "a loft comes before the falcon, and the falcon before a loft's ring" {
  moor = copy_of(:moor).sketch
  expect piece_at(moor, point(720.0, 500.0), 30.0) == :loft(:poppy)
  expect piece_at(moor, point(720.0, 610.0), 30.0) == :loft(:poppy)
  expect piece_at(moor, point(720.0, 740.0), 30.0) == :falcon
  expect piece_at(moor, point(720.0, 680.0), 30.0) is none

  // This circle runs through Foxglove, and its center is in the open.
  moved = moor.putting(:falcon, Spot { x: 980, y: 490 })
  expect piece_at(moved, point(1230.0, 490.0), 30.0) == :loft(:foxglove)
  expect piece_at(moved, point(1220.0, 560.0), 30.0) == :falcon
  expect piece_at(moved, point(990.0, 490.0), 30.0) == :falcon
}
