import test_tabs { BrowserTab, css, wait }

import ./helpers {
  Screen, aim_at, color_on, countdown, name_of, open_game, open_game_on, pixel_on,
  poppys_first_seat, start_race, totals, whiteness_on,
}
import ./rules/bird { Bird }
import ./rules/course { the_four }
import ./rules/fixtures { careless_target }
import ./rules/loft { Loft }
import ./rules/plane { Point, direction, point }
import ./rules/race { Race }
import ./rules/senses { Neighborhood, sense }

with test_tabs

test "each loft's roof is painted in its color, where the course puts it" {
  tab = open_game()
  expect color_on(tab, "#land", 474.0, 830.0) == "#e5433d"
  expect color_on(tab, "#land", 1014.0, 130.0) == "#2f7fee"
}

test "the birds are drawn where they're flying, each in its loft's color" {
  set_time_limit(120s)
  tab = start_race(flown: 200ms)
  tab.resize(1260, 520, pixel_ratio: 2.0)
  wait(3s)
  tab.click("Pause")
  wait(200ms)

  var race = Race(:valley)
  for _ in 0..96 { race.step(:straight) }

  // Some are hidden under others, but by chance alone fewer than one in six would match.
  seen = race.flock.birds.count(
    bird => color_on(tab, "#sky", bird.position.x, bird.position.y) == bird.home.color
  )
  expect seen > 67
}

// The seam between a bird's halves is a shade off white. The dots ahead of it have cream edges,
// at 240.
fn is_white(tab: BrowserTab, place: Point) -> Bool {
  whiteness_on(tab, "#sky", place.x, place.y) >= 250
}

test "the white leader is drawn where it's flying, all through a turn" {
  set_time_limit(120s)
  tab = start_race()
  tab.key_down("left")
  wait(countdown)

  var leader = Race(:valley).leader
  for _ in 0..4 {
    expect is_white(tab, leader.position)

    // Its tail is behind it, and narrow.
    ahead = direction(leader.heading)
    tail = leader.position - ahead * 13.0
    expect is_white(tab, tail)
    expect not is_white(tab, tail + ahead.perpendicular() * 9.0)

    wait(1s)
    for _ in 0..30 { leader.step(:bank(-0.3)) }
  }
}

// Whether a bird that was at this place would see its loft, and so peel away.
fn sees_home(loft: Loft, course: Course, place: Point) -> Bool {
  bird = Bird { home: loft, position: place, velocity: point(0.0, 0.0) }
  sense(bird, Neighborhood {}, course.layout()).sees_home
}

// The land is pale, so only a ring's dots have much color.
fn is_vivid(tab: BrowserTab, place: Point) -> Bool {
  color = pixel_on(tab, "#land", place.x, place.y)
  max(color.r, max(color.g, color.b)) - min(color.r, min(color.g, color.b)) > 85
}

test "each ring is drawn just where its loft's birds begin to peel away" {
  set_time_limit(120s)
  course = each(the_four)
  tab = open_game_on(course)
  wait(400ms)
  for loft in Loft.all {
    center = course.layout().place_of(loft)
    expect sees_home(loft, course, center + point(119.0, 0.0))
    expect not sees_home(loft, course, center + point(121.0, 0.0))

    // The ring is dotted, so this looks along a short arc.
    for radius in [114.0, 120.0, 126.0] {
      arc = List.filled_by(12, i => center + direction(F64(i) * 0.012) * radius)
      expect arc.any(place => is_vivid(tab, place)) == (radius == 120.0)
    }
  }
}

// How light each pixel is, along a line through a name that's this far above a loft.
fn line_above(tab: BrowserTab, canvas: Str, place: Point, height: F64) -> List<Int> {
  List.filled_by(60, i => whiteness_on(tab, canvas, place.x + F64(2 * i - 60), place.y - height))
}

// A test can't read a canvas's words. But the final map's are proved, and are in the same font, so
// each name is matched against those. They're light on dark, where a race's are dark on light.
test "during a race, each loft bears its own name" {
  set_time_limit(120s)
  tab = start_race(flown: 200ms)
  places = Course.valley.layout().lofts
  by_day = places.map(place => line_above(tab, "#land", place, 68.0))
  tab.click("End")
  wait(3s)
  by_night = places.map(place => line_above(tab, "#river", place, 52.0))

  names = by_day.filter_map(
    line => Loft.all.min_by(loft => difference_from_negative(line, by_night[Int(loft)]))?.label
  )
  expect names == ["Poppy", "Marigold", "Fern", "Bluebell", "Thistle", "Foxglove"]
}

fn difference_from_negative(line: [Int], negative: [Int]) -> Int {
  List.filled_by(line.size, i => (255 - negative[i] - line[i]).abs()).sum()
}

// How opaque the sky is at its most, on a short arc this far south of a loft.
fn opacity_south_of(tab: BrowserTab, loft: Point, radius: F64) -> Int {
  arc = List.filled_by(8, i => loft + direction(1.0 + F64(i) * 0.02) * radius)
  arc.map(place => pixel_on(tab, "#sky", place.x, place.y).a).max() else panic("no arc")
}

test "a lure's reach shows faintly round a loft while birds go down there, and at no other time" {
  set_time_limit(120s)
  (foxglove, poppy) = (point(740.0, 680.0), point(1220.0, 180.0))
  tab = start_race(course: :corners)

  // Foxglove's birds go down from 3.7 to 8.7 seconds after the countdown.
  wait(5s)
  expect opacity_south_of(tab, foxglove, 180.0) == 0
  wait(3s)
  expect 60 < opacity_south_of(tab, foxglove, 180.0) < 128
  expect opacity_south_of(tab, foxglove, 174.0) == 0 and opacity_south_of(tab, foxglove, 186.0) == 0
  expect opacity_south_of(tab, poppy, 180.0) == 0
  wait(3s)
  expect totals(tab) == [167, 33, 0] and opacity_south_of(tab, foxglove, 180.0) == 0
}

test "a stranger perches after a loft's own birds, and keeps its own color" {
  set_time_limit(120s)
  tab = start_race(flown: 2800ms)
  aim_at(tab, careless_target)
  wait(8s)

  expect poppys_first_seat(tab) == Loft.poppy.color

  // This seat is further back than Poppy's own 34 birds sit.
  stranger = color_on(tab, "#sky", 423.0, 924.0)
  expect Loft.all.any(loft => loft != :poppy and loft.color == stranger)
}

test "the perches don't run off the screen when most of the flock goes down at one loft" {
  set_time_limit(120s)
  tab = start_race(flown: 2800ms)
  tab.key_down("right")
  tab.key_down("down")
  wait(9s)
  expect totals(tab)[2] > 120
  expect poppys_first_seat(tab) == Loft.poppy.color

  // This is the foot of the screen, below the middle of Poppy's perches. Further to either side,
  // the lure's ring crosses it.
  for y in 1006..1020 by 2 {
    for x in 470..490 by 2 { expect color_on(tab, "#sky", F64(x), F64(y)) == "" }
  }
}

test "the land has no tint for the first half of the day, and then turns gold and violet" {
  set_time_limit(300s)

  // No bird flies this far west of the map, so the sky here has only the light.
  (x, y) = (-200.0, 500.0)
  tab = start_race(flown: 44s)
  expect pixel_on(tab, "#sky", x, y).a == 0
  wait(16s)
  gold = pixel_on(tab, "#sky", x, y)
  expect gold.r > gold.g > gold.b
  wait(29s)
  violet = pixel_on(tab, "#sky", x, y)
  expect violet.b > violet.r > violet.g
}

test "the canvases are painted afresh when the window moves to a finer or a coarser screen" {
  tab = open_game()
  for (pixel_ratio, width) in [(2.0, "1840"), (1.5, "1380"), (3.0, "1840"), (1.0, "920")] {
    tab.resize(1260, 520, pixel_ratio: pixel_ratio)
    wait(400ms)
    expect tab.attribute(css("#land"), "width") == width
      and tab.attribute(css("#sky"), "width") == width
    expect color_on(tab, "#land", 474.0, 830.0) == Loft.poppy.color
  }
}

// In a window of 520 by 1200, the stage is 717.6 pixels high, and the map just fits it, east up.
fn on_phone(place: Point) -> Point {
  point(260.0, 358.8) + point(place.y - 500.0, 700.0 - place.x) * (717.6 / 1440.0)
}

fn color_on_phone(tab: BrowserTab, canvas: Str, pixel: Point) -> Text {
  name_of(tab.color_at(css(canvas), pixel.x, pixel.y))
}

test "on a phone, the lofts, the leader and the steering all turn with the map" {
  tab = start_race(screen: Screen { width: 520, height: 1200, pixel_ratio: 3.0 })
  wait(400ms)
  for loft in Loft.all {
    // A loft stays upright, so its roof is up the screen.
    roof = on_phone(Course.valley.layout().place_of(loft)) - point(3.0, 12.0)
    expect color_on_phone(tab, "#land", roof) == loft.color
  }

  (leader, target) = (Race(:valley).leader, point(700.0, 400.0))
  expect color_on_phone(tab, "#sky", on_phone(leader.position + point(0.0, 4.0))) == "#ffffff"

  tab.finger_down(css(".canvases"), on_phone(target).x, on_phone(target).y)
  wait(200ms)
  last_dot = leader.path_ahead(:toward(target), 75)[74].position
  expect color_on_phone(tab, "#sky", on_phone(last_dot)) == "#2b2a3d"
}
