import ./rules/plane { distance }

test "a wide screen shows the whole map, centered" {
  wide = Viewport { width: 1000.0, height: 520.0 }
  expect wide.to_screen(point(0.0, 0.0)) == point(150.0, 10.0)
  expect wide.to_screen(point(1400.0, 1000.0)) == point(850.0, 510.0)
}

test "a tall screen has east at the top" {
  tall = Viewport { width: 520.0, height: 720.0 }
  expect tall.to_screen(point(0.0, 0.0)) == point(10.0, 710.0)
  expect tall.to_screen(point(1400.0, 0.0)) == point(10.0, 10.0)
}

test "pointing at a place finds that place" (width: u8, height: u8, x: u8, y: u8) {
  viewport = Viewport { width: 1.0 + F64(width) * 9.0, height: 1.0 + F64(height) * 9.0 }
  place = point(F64(x), F64(y)) * 5.0
  expect distance(viewport.to_map(viewport.to_screen(place)), place) < 0.001
}

test "a place that's off the map is brought on to a screen of any shape" (
  width: u8,
  height: u8,
  offsets: List<(i8, i8)>,
) {
  places = offsets.map(((x, y)) => map_center + point(F64(x), F64(y)) * 7.0)
  screen = Viewport { width: 200.0 + F64(width) * 9.0, height: 200.0 + F64(height) * 9.0 }
  for place in places + [point(0.0, 0.0), point(1400.0, 1000.0)] {
    pixel = screen.showing(places).to_screen(place)
    expect 1.0 < pixel.x < screen.width - 1.0 and 1.0 < pixel.y < screen.height - 1.0
  }
}

test "the map is drawn no smaller for places that already show" {
  wide = Viewport { width: 1000.0, height: 520.0 }
  expect wide.showing([point(1600.0, 1000.0), point(-40.0, 0.0)]).scale() == 0.5
}
