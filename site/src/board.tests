import test_tabs { BrowserTab, css, wait }

import ./helpers {
  aim_at, color_on, desk, drag_piece, maker_says, open_game, open_maker, phone, piece, pixel_on,
  release_birds, save_as, spot_of,
}
import ./paint/perch { seats_for }
import ./rules/fixtures { tight_valley_code }
import ./rules/plane { direction, point }

with test_tabs

test "a piece snaps to the grid, and goes back from too near another, with a warning on the way" {
  tab = open_maker()
  drag_piece(tab, (880.0, 660.0), (722.0, 848.0))
  expect spot_of(tab, "Marigold") == "720, 850" and maker_says(tab).starts_with("Drag a piece")

  aim_at(tab, point(720.0, 850.0))
  tab.pointer_down()
  aim_at(tab, point(710.0, 850.0))
  wait(400ms)
  expect maker_says(tab) == "Marigold is too near Poppy."
  expect color_on(tab, "#board", 710.0, 962.0) == "#c81e1e"
  expect pixel_on(tab, "#board", 480.0, 630.0).a > 0

  tab.pointer_up()
  wait(400ms)
  expect spot_of(tab, "Marigold") == "720, 850"
  expect maker_says(tab) == "Marigold was too near Poppy, so it went back."
  expect color_on(tab, "#board", 720.0, 962.0) == "#2b2a3d"
  expect color_on(tab, "#board", 480.0, 630.0) == ""

  drag_piece(tab, (1260.0, 590.0), (1270.0, 590.0))
  expect maker_says(tab) == "Fern was too near the edge, so it went back."
  save_as(tab, "Pim")
  expect tab.stored(:local, tab.stored_keys(:local)[0])?.contains(tight_valley_code) == true
}

test "a loft goes back from too near the truck" {
  tab = open_maker()
  drag_piece(tab, (480.0, 850.0), (340.0, 800.0))
  expect maker_says(tab) == "Poppy was too near the truck, so it went back."
  expect spot_of(tab, "Poppy") == "480, 850"
}

// Whether the board is shaded 70, 130 and 150 units in from the map's top edge.
fn shading_by_edge(tab: BrowserTab) -> List<Bool> {
  [70.0, 130.0, 150.0].map(y => pixel_on(tab, "#board", 700.0, y).a > 0)
}

test "a band along the edges is shaded while a loft is held too near them" {
  tab = open_maker()
  aim_at(tab, point(1260.0, 590.0))
  tab.pointer_down()
  aim_at(tab, point(1270.0, 590.0))
  wait(400ms)
  expect maker_says(tab) == "Fern is too near the edge."
  expect shading_by_edge(tab) == [true, true, false]

  tab.pointer_up()
  wait(400ms)
  expect shading_by_edge(tab) == [false, false, false]
}

test "a piece that's taken by its ring doesn't jump, and one that's dropped off the map goes back" {
  tab = open_maker()
  drag_piece(tab, (620.0, 460.0), (630.0, 460.0))
  expect spot_of(tab, "Thistle") == "630, 360"
  drag_piece(tab, (110.0, 800.0), (1900.0, 300.0))
  expect spot_of(tab, "Truck") == "110, 800"
  expect maker_says(tab) == "The truck was too near the edge, so it went back."
}

test "a course that's saved during a drag has the piece where it was last allowed to stand" {
  tab = open_maker()
  tab.type("Name", "Pim")
  drag_piece(tab, (880.0, 660.0), (720.0, 850.0))
  tab.pointer_down()
  aim_at(tab, point(500.0, 850.0))
  tab.press_in("Name", "enter")
  expect tab.stored(:local, tab.stored_keys(:local)[0])?.contains(tight_valley_code) == true

  tab.pointer_up()
  wait(1s)
  tab.click("Make a course")
  expect spot_of(tab, "Marigold") == "720, 850"
}

test "a second finger doesn't take over a drag, and an interrupted one moves nothing" {
  tab = open_maker()
  tab.finger_down(css("#board"), 420.0, 190.0, finger: 1)
  tab.finger_down(css("#board"), 550.0, 340.0, finger: 2)
  tab.finger_move(css("#board"), 420.0, 140.0, finger: 1)
  tab.finger_move(css("#board"), 550.0, 400.0, finger: 2)
  tab.finger_up(finger: 2)
  expect spot_of(tab, "Thistle") == "620, 260" and spot_of(tab, "Marigold") == "880, 660"
  tab.cancel_touch()
  expect spot_of(tab, "Thistle") == "620, 360"
}

test "Poppy and the falcon's circle are each dragged without the other" {
  tab = open_maker(course: :moor)
  drag_piece(tab, (720.0, 250.0), (720.0, 300.0))
  expect (spot_of(tab, "Poppy"), spot_of(tab, "Falcon")) == ("720, 500", "720, 550")
  drag_piece(tab, (720.0, 300.0), (720.0, 250.0))
  drag_piece(tab, (720.0, 500.0), (760.0, 600.0))
  expect (spot_of(tab, "Poppy"), spot_of(tab, "Falcon")) == ("760, 600", "720, 500")
}

test "the falcon's circle keeps 250 from the edge, and in the race it's where it was put" {
  tab = open_maker(course: :moor)
  drag_piece(tab, (970.0, 500.0), (500.0, 250.0))
  drag_piece(tab, (250.0, 250.0), (240.0, 250.0))
  expect spot_of(tab, "Falcon") == "250, 250"
  expect maker_says(tab) == "The falcon's circle was too near the edge, so it went back."

  save_as(tab, "High Moor")
  release_birds(tab)
  wait(400ms)
  expect color_on(tab, "#sky", 427.0, 429.0) == "#4a3222"
    and color_on(tab, "#sky", 897.0, 679.0) == ""
  expect pixel_on(tab, "#sky", 499.5, 250.0).a > 0 and pixel_on(tab, "#sky", 969.5, 500.0).a == 0

  // In 3 seconds, at 105 units a second, it goes 1.26 radians round.
  wait(4400ms)
  falcon = point(250.0, 250.0) + direction(0.785 + 1.26) * 250.0
  expect color_on(tab, "#sky", falcon.x, falcon.y) == "#4a3222"
}

// Whether any ink is on this row of the land's pixels, within 25 of x.
fn has_lettering(tab: BrowserTab, x: F64, y: F64) -> Bool {
  List
    .filled_by(50, i => tab.color_at(css("#land"), x - 25.0 + F64(i), y))
    .any(color => color.g < 110)
}

test "on a tall phone, ↑ goes east, a finger drags without scrolling, and the loft shows in full" {
  set_time_limit(240s)
  tab = open_game()
  tab.resize(320, 568)
  tab.click("Make a course")
  wait(400ms)
  expect tab.bounding_box(css(".stage")).y == 0.0 and not tab.overflows_horizontally(css("html"))
  tab.press_in(piece("Foxglove"), "up")
  expect spot_of(tab, "Foxglove") == "240, 200"
  tab.press("right")
  expect spot_of(tab, "Foxglove") == "240, 210"
  tab.press("left")

  // The finger goes up the screen first, since that's the way that the page has room to scroll.
  tab.scroll_by(css(".panel h1"), 0.0, -1000.0)
  stage = tab.bounding_box(css(".stage"))
  screen = Viewport { width: stage.width, height: stage.height }
  (from, to) = (screen.to_screen(point(240.0, 200.0)), screen.to_screen(point(140.0, 200.0)))
  tab.finger_down(css("#board"), from.x, from.y)
  tab.finger_move(css("#board"), from.x, from.y - 80.0)
  expect tab.bounding_box(css(".stage")).y == 0.0
  tab.finger_move(css("#board"), to.x, to.y)
  tab.finger_up()
  expect spot_of(tab, "Foxglove") == "140, 200" and tab.bounding_box(css(".stage")).y == 0.0

  save_as(tab, "Far West")
  release_birds(tab)
  wait(400ms)
  scale = screen.loft_scale(point(140.0, 200.0))
  expect has_lettering(tab, to.x, to.y - 51.0 * scale)
  expect seats_for(200).all(seat => to.y + (seat.place.y + seat.radius) * scale <= stage.height)
}

test "the arrows and the pointer follow the map when the screen is turned in the maker" {
  tab = open_maker()
  tab.press("up")
  expect spot_of(tab, "Truck") == "110, 790"
  tab.resize(phone.width, phone.height)
  wait(400ms)
  tab.press("up")
  expect spot_of(tab, "Truck") == "120, 790"

  tab.resize(desk.width, desk.height)
  wait(400ms)
  drag_piece(tab, (620.0, 360.0), (660.0, 360.0))
  expect spot_of(tab, "Thistle") == "660, 360"
}
